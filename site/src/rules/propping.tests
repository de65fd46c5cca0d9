import ./diary { Diary }
import ./games
import ./lattice
import ./places { d, h, jobs_of, keel, lower_brace, upper_brace }
import ./player

// The roots that Prop up takes, until it has none.
fn props_in(diary: Diary) -> List<Gap> {
  var game = diary.game(), taken = List<Gap>()
  while next_prop(game) is some(prop) {
    game.work(Job { task: :bamboo, gap: prop.gap })
    taken.push(prop.gap)
  }

  taken
}

test "the deck comes first, from the banks inward, until the days run out" {
  expect props_in(games.year_six()) == [d(3), d(5), d(4), h(8), h(7), h(3)]
  expect props_in(games.year_seven()) == [d(6), d(3), d(5), d(4), h(8), h(7), h(3)]
}

test "off the deck, ties go to the western root, and then to the higher" {
  in_order = lattice.gaps_where(_ => true).sorted_by(gap => Prop { gap, mark: :amber }.rank())
  expect in_order[..7] == [d(1), d(7), d(2), d(6), d(3), d(5), d(4)]
  expect in_order[7..11] == [h(1), keel(1), h(8), keel(8)]
  expect in_order[11..16]
    == [upper_brace(1), lower_brace(1), upper_brace(14), lower_brace(14), upper_brace(2)]
}

test "a red brace comes before an amber deck root" {
  diary = Diary {
    years: [jobs_of(:lead, [h(1), upper_brace(1)]), [], jobs_of(:lead, [d(1)]), [], []],
    jobs: jobs_of(:twist, [upper_brace(1)]),
  }

  expect Forecast.of(diary.game()).marked(:amber) == [d(1)]
  expect props_in(diary) == [upper_brace(1), d(1)]
}

test "red turning amber counts, and a root that would rot through anyway is passed over" {
  rotting = Diary { seed: 56, years: [[], jobs_of(:lead, [h(1)]), jobs_of(:lead, [h(8)]), [], []] }
  expect next_prop(rotting.game()) == Prop { gap: h(1), mark: :red }
  var propped = Diary { ..rotting, jobs: jobs_of(:bamboo, [h(1)]) }
  expect Forecast.of(propped.game()).mark_at(h(1)) == some(:amber)
  propped.end_year()
  expect Forecast.of(propped.game()).marked(:red) == [h(1), h(8)]
  expect props_in(propped) == [h(8)]
}

test "a root whose bamboo is new isn't propped" {
  expect props_in(games.late_start(10, [d(1)])).is_empty()
  expect props_in(games.late_start(11, [keel(1)])).is_empty()
}

test "a root that bamboo would hold is passed over while it would be cut off anyway" {
  (year, mark) = each((10, Mark.amber), (11, Mark.red))
  diary = games.neglected_handrail(year)
  expect Forecast.of(diary.game()).marked(mark) == [h(1), h(2), h(3)]
  expect props_in(diary) == [h(1)]
  cleared = Diary { ..diary, jobs: jobs_of(:clear, [h(2)]) }
  expect props_in(cleared) == [h(1), h(2), h(3)]
}

test "on a grown bridge that's been left, each root that's propped lives through the real year" {
  var diary = player.first_years(19)
  for _ in 0..5 { diary.end_year() }
  props = props_in(diary)
  expect props == [h(1), upper_brace(1)]
  diary.jobs = jobs_of(:bamboo, props)
  diary.end_year()
  expect props.all(gap => diary.game().bridge.roots[gap] is not none)
}
