import test_tabs { css }
import ./rules/diary { Diary }
import ./rules/games
import ./rules/helpers { deck, grown, network_of }
import ./rules/places { d, deck_places, h, jobs_of, keel, lower_brace, upper_brace }
import ./rules/weather { Weather }
import ./visits { click_gap, note_at, note_shown, open_game, pass_year_without_film }

test "a root's note accounts for its rot and its triangles" {
  (gap, root) = grown(d(1), wood: 100)
  bridge = network_of([
    (gap, Root { ..root, rot: 1, bamboo: 0 }),
    grown(h(1)),
    grown(upper_brace(1), tip: :fused),
  ])
  expect note_on(bridge, gap, Forecast(bridge, :gentle, :fierce)) == Note {
    title: "Deck root, bears 90 kg",
    facts: [
      "It has 100 kg of wood, less 25% for rot, plus 20% from 1 triangle.",
      "Rot has stopped its growth.",
      "It has no bamboo.",
    ],
    figures: [
      "This monsoon pulls 10 kg, and it will hold 90.",
      "The next pulls 56 kg, and it will hold 60.",
    ],
  }
}

fn note_in(diary: Diary, gap: Gap) -> Note {
  note_on(diary.game().bridge, gap, Forecast.of(diary.game()))
}

test "a note's pulls include the flood, and its holds the growth and decay that come first" {
  expect note_in(games.late_start(10, [d(1)]), d(1)).figures == [
    "This monsoon pulls 22 kg, and it will hold 59.",
    "The next pulls 56 kg, and it will hold 47.",
  ]
  keel = keel(1)
  expect note_in(games.late_start(10, [keel]), keel).figures == [
    "This monsoon pulls 27 kg, and it will hold 59.",
    "The next pulls 80 kg, and it will hold 47.",
  ]
  expect note_in(games.late_start(11, [keel]), keel).figures
    == ["This monsoon pulls 80 kg, and it will hold 59."]
}

test "a note names next year's danger, and counts the rot that will spread by then" {
  brace = upper_brace(1)
  expect note_in(games.loose_brace(jobs: jobs_of(:twist, [brace])), brace).warning
    == "Its twist will work loose next year."
  (gap, root) = grown(d(1), wood: 100)
  bridge = network_of([(gap, Root { ..root, rot: 2 }), grown(d(2), wood: 100)])
  ahead = Forecast(bridge, :gentle, :gentle)
  expect note_on(bridge, d(1), ahead).warning == "It will rot through next year."

  // This one will only be cut off, so it isn't amber. It has 75 kg of sound wood and 35 of bamboo.
  expect note_on(bridge, d(2), ahead).warning is none
  expect note_on(bridge, d(2), ahead).figures[1] == "The next pulls 10 kg, and it will hold 110."
}

test "a root that holds, but will be cut off, has no figures for the next monsoon" {
  (gap, root) = grown(d(1))
  bridge = network_of([(gap, Root { ..root, rot: 3 }), grown(d(2))])
  note = note_on(bridge, d(2), Forecast(bridge, :gentle, :gentle))
  expect note.figures == ["This monsoon pulls 10 kg, and it will hold 105."]
  expect note.warning == "It will be cut off from the trees this year, and die."
}

test "a quiet year has no report" {
  expect report_of(Year.of(network_of(deck(:fused)), Weather { monsoon: :gentle }), 9) is none
}

test "a report tells of new rot in a root whose twist came loose that same autumn" {
  expect report_of(games.rotting_handrail().game().year_ahead(), 7)
    == "Year 7: 1 root rotted through, 1 twist worked loose, 1 root began to rot."
}

test "pointing at a root says how it's doing" with test_tabs {
  tab = open_game(games.deck_years(5))
  expect note_at(tab, d(4)) == [
    "Deck root, bears 18 kg",
    "It fuses in 2 seasons. It has 18 kg of wood. It's thickening slowly. Its bamboo lasts 4 more seasons.",
    "This monsoon pulls 22 kg, and it will hold 35. The next pulls 40 kg, and it will hold 29.",
    "Next year's monsoon will snap it.",
  ]
  expect note_at(tab, lower_brace(7))
    == ["Lower brace, not yet grown", "It could close a triangle, but floods reach it."]
}

test "a note gives both monsoons' figures, with no hint of the spores that will land on D6"
    with test_tabs {
  tab = open_game(games.year_six())
  expect note_at(tab, d(3))[2..] == [
    "This monsoon pulls 22 kg, and it will hold 28. The next pulls 40 kg, and it will hold 37.",
    "Next year's monsoon will snap it.",
  ]
  expect note_at(tab, d(6))[2..]
    == ["This monsoon pulls 22 kg, and it will hold 36. The next pulls 40 kg, and it will hold 45."]
  pass_year_without_film(tab)
  tab.press("escape")
  expect note_at(tab, d(6))[2..]
    == ["This monsoon pulls 40 kg, and it will hold 30.", "This monsoon will snap it."]
}

test "a note says which loads are thickening its root" with test_tabs {
  set_time_limit(120s)
  tab = open_game(games.year_seven())
  expect note_at(tab, d(1))[1].contains("Footsteps are thickening it.")
  expect note_at(tab, h(1))[1].contains("It needs a load to thicken any more.")
  tab.click("Stone")
  for (gap, growth, hold) in [
    (d(1), "Its stone and footsteps are thickening it.", 54),
    (h(1), "Its stone is thickening it.", 53),
  ] {
    click_gap(tab, gap)
    note = note_at(tab, gap)
    expect note[1].contains(growth)
    expect note[2].starts_with("This monsoon pulls 40 kg, and it will hold {hold}.")
  }
}

test "the report counts the twists that fused, and the roots that began to rot" with test_tabs {
  tab = open_game(games.year_six())
  pass_year_without_film(tab)
  expect tab.is_visible("Year 6: 1 twist fused, 1 root began to rot.")
}

test "the report counts the propped roots that withered when their neighbors snapped"
    with test_tabs {
  tab = open_game(games.year_seven(propped: [d(4), h(4)]))
  pass_year_without_film(tab)
  expect tab.is_visible("Year 7: 7 roots snapped, 2 roots withered.")
  expect tab.texts(css(".bearing")) == ["The banks aren't joined"]
}

test "the keyboard can read a root's note once the year's days are spent" with test_tabs {
  jobs = jobs_of(:lead, [d(1), h(1), keel(1)])
  tab = open_game(Diary { jobs })
  tab.press("shift+right")
  expect tab.texts(css(".note strong")) == ["Handrail, bears 2 kg"]
}

test "the keyboard finds every note that the pointer does, whatever there's left to do"
    with test_tabs {
  set_time_limit(120s)
  (key, spent_days) = each(("shift+right", 0), ("shift+left", 7))
  props = jobs_of(:bamboo, deck_places[..spent_days])
  tab = open_game(Diary { ..games.deck_years(6), jobs: props })
  var pointed_at = List<List<Text>>(), stepped_to = List<List<Text>>()
  for _ in 0..lattice.gap_count {
    tab.press(key)
    stepped_to.push(note_shown(tab))
  }

  for gap in 0..lattice.gap_count { pointed_at.push(note_at(tab, gap)) }

  expect stepped_to.sorted() == pointed_at.sorted() and not pointed_at.has([])
}
