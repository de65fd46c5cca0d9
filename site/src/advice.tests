import test_tabs { css }
import ./rules/diary { Diary }
import ./rules/games
import ./rules/places { allowed_jobs, d, deck_places, h, jobs_of, keel, lower_brace, upper_brace }
import ./rules/player
import ./rules/weather
import ./rules/year { Event }
import ./visits {
  click_gap, days_left, deck_lit_in_blue, note_at, open_game, pass_year_without_film,
}

fn advice_in(game: Game) -> Advice {
  advice_for(game, Forecast.of(game), propping.next_prop(game))
}

fn advice_after(diary: Diary, jobs: [Job] = []) -> Advice {
  advice_in(Diary { ..diary, jobs }.game())
}

test "the keeper talks a new player through the first bridge" {
  expect List.filled_by(7, years => advice_after(games.deck_years(years)))
    == [Advice.begin, :lead_on, :lead_on, :lead_on, :twist, :let_grow, :prop_up]
}

test "once the storm is provided for, the keeper turns to rot, and then to stones" {
  props = jobs_of(:bamboo, [d(3), d(4), d(5), d(6)])
  expect advice_after(games.deck_years(6), jobs: props) == :clear_rot
  expect advice_after(games.deck_years(6), jobs: props + jobs_of(:clear, [d(6)])) == :lay_stones
}

test "the keeper notices a stone that's too heavy, and a twist that will work loose" {
  expect advice_after(games.deck_years(1), jobs: jobs_of(:stone, [d(1)])) == :lift_stone
  left_loose = Diary { years: [jobs_of(:lead, [h(1), upper_brace(1)]), [], []] }
  expect advice_after(left_loose, jobs: jobs_of(:twist, [upper_brace(1)])) == :hold_twist
}

test "the keeper doesn't suggest bamboo for a root that it couldn't save" {
  before_fierce_monsoon = Diary { years: List.filled(20, []) }
  expect advice_after(before_fierce_monsoon, jobs: jobs_of(:lead, [lower_brace(1)])) == :lead_on
}

test "she says that a root is beyond saving only with a day left, and no job to ask for" {
  var diary = games.late_start(10, [d(1)])
  diary.end_year()
  jobs = jobs_of(:bamboo, [d(1)]) + jobs_of(:lead, [keel(1), d(2)])
  expect advice_after(diary, jobs: jobs[..2]) == :lead_on
  expect advice_after(diary, jobs: jobs) == :beyond_saving
  expect advice_after(diary, jobs: jobs + jobs_of(:stone, [d(1)])) == :rest
}

test "many amber roots come before building, but after a heavy stone or a twist" {
  expect advice_after(games.year_six()) == :prop_ahead
  expect advice_after(games.year_six(), jobs: jobs_of(:stone, [h(5)])) == :lift_stone
  var untwisted = games.year_six()
  untwisted.years[4].retain(it => it.task != :twist)
  expect advice_after(untwisted) == :twist
  expect advice_after(untwisted, jobs: jobs_of(:twist, [d(4)])) == :prop_ahead
}

test "a few amber roots wait until she has no other job, as on a finished bridge" {
  jobs = jobs_of(:lead, [h(1), h(8)]) + jobs_of(:bamboo, [d(1)])
  expect advice_after(games.deck_years(5), jobs: jobs[..2]) == :let_grow
  expect advice_after(games.deck_years(5), jobs: jobs) == :prop_ahead
  var game = player.whole_game().game()
  for task in [Task.clear, :twist] {
    game = diary.with_jobs(game, jobs_of(task, open_to(game, task)))
  }

  expect advice_in(game) == :prop_ahead
  expect advice_in(diary.with_jobs(game, jobs_of(:bamboo, Forecast.of(game).marked(:amber))))
    == :keep
}

test "over a bare gorge she asks for the deck, though the village once crossed" with test_tabs {
  set_time_limit(120s)
  tab = open_game(games.neglected_bridge(9))
  expect tab.texts(css(".date")) == ["Year 36 Dry season"]
  expect tab.has_text(css(".advice"), "Lead the deck on from both banks")
  click_gap(tab, d(1))
  expect tab.has_text(css(".advice"), "Lead the deck on from both banks")
  expect days_left(tab) == "9 days left"
  click_gap(tab, d(7))
  expect tab.has_text(css(".advice"), "The deck needs time now")
  expect days_left(tab) == "7 days left"
  expect tab.has_text(css(".goal"), "Everyone has crossed")
}

fn after_every(task: Task, game: Game) -> Game {
  diary.with_jobs(game, jobs_of(task, open_to(game, task)))
}

// What the bridge bears, the days that are left, and what she says.
fn standing(game: Game) -> (Int, Int, Advice) {
  (crossing.judge(game.bridge)?.load else 0, game.days_left, advice_in(game))
}

test "she calls a finished bridge done at 630 kg, and not at 450" {
  expect standing(after_every(:clear, games.neglected_bridge(3).game())) == (450, 1, :rest)
  var game = after_every(:twist, after_every(:clear, games.neglected_bridge(0).game()))
  for _ in 0..3 {
    prop = propping.next_prop(game) else panic("three roots are amber")
    game.work(Job { task: :bamboo, gap: prop.gap })
  }

  expect standing(game) == (630, 3, :keep)
}

type YearsLeftAlone = Int where 0 <= it <= 12

test "after the last crossing, she asks for building just while the village couldn't cross" (
  years: YearsLeftAlone,
  picks: [u8; 12],
) {
  var game = games.neglected_bridge(years).game()
  for pick in picks {
    (load, _, advice) = standing(game)
    if load >= 600 {
      expect advice is not :lead_on | :let_grow | :lay_stones | :brace
    } else {
      expect advice != :keep
      expect advice is not :rest | :beyond_saving or open_to(game, :lead).is_empty()
    }

    task = Task.all[Int(pick) % Task.all.size]
    if pick % 7 == 0 { game.pass_year() } else { game = after_every(task, game) }
    expect game.album.size == 5
  }
}

test "she names the year, and her root is picked out just while she asks for bamboo"
    with test_tabs {
  set_time_limit(120s)
  tab = open_game(games.year_six())
  expect tab.has_text(css(".advice"), "next year. Put fresh Bamboo")
    and deck_lit_in_blue(tab) == [d(3)]
  for _ in 0..2 { tab.press("p") }
  expect tab.has_text(css(".advice"), "The deck needs time now")
    and deck_lit_in_blue(tab).is_empty()
  tab.click("Undo")
  expect tab.has_text(css(".advice"), "next year. Put fresh Bamboo")
    and deck_lit_in_blue(tab) == [d(5)]
  tab.click("Undo")
  tab.press("n")
  tab.reload()
  expect tab.has_text(css(".advice"), "Bamboo this year") and deck_lit_in_blue(tab) == [d(6)]
}

test "a marked root on new bamboo doesn't hide her other advice" with test_tabs {
  (year, gap, this_year, next_year) = each(
    (10, d(1), "This monsoon steady", "The next fierce 1 at risk"),
    (11, keel(1), "This monsoon fierce 1 at risk", "The next heavy"),
  )

  tab = open_game(games.late_start(year, [gap]))
  expect tab.texts(css(".forecast")) == [this_year, next_year]
  expect tab.is_disabled("Prop up") and days_left(tab) == "4 days left"
  expect tab.has_text(css(".advice"), "Lead the deck on from both banks")
}

test "she and the note both warn of a twist that will work loose this year" with test_tabs {
  var diary = games.loose_brace()
  diary.end_year()
  tab = open_game(diary)
  tab.click("Twist")
  click_gap(tab, upper_brace(1))
  expect note_at(tab, upper_brace(1)).last() == "Its twist will work loose this year."
  expect tab.texts(css(".advice")) == [
    "Iba The rains will work a twist loose this year. Put fresh Bamboo under the root lit in blue.",
  ]
}

test "once the deck has its stones, she asks for triangles" with test_tabs {
  tab = open_game(Diary { years: games.finished_game().years[..11] })
  expect tab.texts(css(".date, .days")) == ["Year 12 Dry season", "8 days left"]
  expect tab.texts(css(".advice")) == [
    "Iba Close triangles beside the weakest roots. Each adds a fifth to every root that it touches.",
  ]
}

test "the keeper doesn't suggest bamboo for a twist that rot will undo" {
  diary = games.rotting_handrail()
  expect advice_after(diary, jobs: diary.jobs) == :clear_rot
}

test "the keeper doesn't suggest leading a root, which takes two days, with one day left" {
  jobs = jobs_of(:lead, [d(2), h(1)]) + jobs_of(:bamboo, [d(1)])
  expect advice_after(games.deck_years(1), jobs: jobs) == :rest
}

test "the keeper's words follow the work, and the bridge is handed down" with test_tabs {
  tab = open_game(Diary { years: List.filled(11, []) })
  for gap in [d(1), d(7), h(1)] { click_gap(tab, gap) }
  expect tab.texts(css(".advice")) == ["Iba {Advice.rest.words}"]
  pass_year_without_film(tab)
  expect tab.is_visible("Iba hands the bridge down to her daughter Daphi.")
  expect tab.texts(css(".advice b")) == ["Daphi"]
}

// Whether this job can be done, and is one that those words ask for.
fn follows(advice: Advice, game: Game, job: Job) -> Bool {
  var after = copy game
  after.work(job) catch _ { return false }
  had_stone = game.bridge.roots[job.gap]?.has_stone == true
  match (advice, job.task) {
    (:prop_up, :bamboo) => escapes(game, after, job.gap, :snapped)
    (:hold_twist, :bamboo) => escapes(game, after, job.gap, :loosened)
    (:prop_ahead, :bamboo) => Forecast.of(game).mark_at(job.gap) == some(:amber)
      and Forecast.of(after).mark_at(job.gap) is none
    (:lift_stone, :stone) => had_stone
    (:lay_stones, :stone) => not had_stone and deck_places.has(job.gap)
    (:begin | :lead_on, :lead) => deck_places.has(job.gap)
    (:clear_rot, :clear) | (:twist, :twist) | (:let_grow | :brace, :lead) => true
    else => false
  }
}

fn escapes(before: Game, after: Game, gap: Gap, danger: Event) -> Bool {
  before.year_ahead().events_at(gap).has(danger)
    and not after.year_ahead().events_at(gap).has(danger)
}

test "whenever the keeper asks for a job, it can be done, and bamboo does what she says" (
  seed: weather.Seed,
  years: games.YearsPlayed,
  picks: [u8; 24],
) {
  set_time_limit(120s)
  for start in [player.first_years(years, seed: seed), games.rotting_handrail()] {
    var game = start.game()
    for pick in picks {
      advice = advice_in(game)
      allowed = allowed_jobs(game)
      asked = allowed.filter(it => follows(advice, game, it))
      expect advice is :rest | :beyond_saving | :keep or not asked.is_empty()

      // The player takes her advice half of the time.
      choices = if pick % 2 == 0 and not asked.is_empty() { asked } else { allowed }
      if choices.is_empty() {
        game.pass_year()
      } else {
        game.work(choices[Int(pick) / 2 % choices.size])
      }
    }
  }
}
