import test_tabs { css, wait }
import ./rules/diary { Diary }
import ./rules/player
import ./visits { click_gap, deck_years, job, open_game }
import ./rules/weather

fn advice_after(diary: Diary, jobs: [Job] = []) -> Advice {
  game = Diary { ..diary, jobs }.game()
  advice_for(game, game.year_ahead())
}

test "the keeper talks a new player through the first bridge" {
  expect List.filled_by(7, years => advice_after(deck_years(years)))
    == [Advice.begin, :lead_on, :lead_on, :lead_on, :twist, :let_grow, :prop_up]
}

test "once the storm is provided for, the keeper turns to rot, and then to stones" {
  props = [11, 12, 13, 14].map(west => job(:bamboo, west, west + 1))
  expect advice_after(deck_years(6), jobs: props) == :clear_rot
  expect advice_after(deck_years(6), jobs: props + [job(:clear, 14, 15)]) == :lay_stones
}

test "the keeper notices a stone that's too heavy, and a twist that will work loose" {
  expect advice_after(deck_years(1), jobs: [job(:stone, 9, 10)]) == :lift_stone
  left_loose = Diary { years: [[job(:lead, 0, 1), job(:lead, 9, 1)], [], []] }
  expect advice_after(left_loose, jobs: [job(:twist, 9, 1)]) == :hold_twist
}

test "the keeper doesn't suggest bamboo for a root that it couldn't save" {
  before_fierce_monsoon = Diary { years: List.filled(20, []) }
  expect advice_after(before_fierce_monsoon, jobs: [job(:lead, 9, 18)]) == :beyond_saving
}

test "the keeper doesn't suggest bamboo for a twist that rot will undo" {
  diary = visits.rotting_handrail()
  expect advice_after(diary, jobs: diary.jobs) == :clear_rot
}

test "the keeper doesn't suggest leading a root, which takes two days, with one day left" {
  jobs = [job(:lead, 10, 11), job(:lead, 0, 1), job(:bamboo, 9, 10)]
  expect advice_after(deck_years(1), jobs: jobs) == :rest
}

test "the keeper's words follow the work, and the bridge is handed down" with test_tabs {
  tab = open_game(Diary { years: List.filled(11, []) })
  for (a, b) in [(9, 10), (15, 16), (0, 1)] { click_gap(tab, a, b) }
  expect tab.texts(css(".advice")) == ["Iba {Advice.rest.words}"]
  for _ in 0..2 { tab.press("n") }
  wait(500ms)
  expect tab.is_visible("Iba hands the bridge down to her daughter Daphi.")
  expect tab.texts(css(".advice b")) == ["Daphi"]
}

// Whether the rules allow this job, and it's one that those words ask for.
fn follows(advice: Advice, game: Game, job: Job) -> Bool {
  var after = copy game
  after.work(job) catch _ { return false }
  had_stone = game.bridge.roots[job.gap]?.has_stone == true
  match (advice, job.task) {
    (:prop_up, :bamboo) => escapes(game, after, job.gap, :snapped)
    (:hold_twist, :bamboo) => escapes(game, after, job.gap, :loosened)
    (:lift_stone, :stone) => had_stone
    (:lay_stones, :stone) => not had_stone and ends_of(job.gap).is_along(:deck)
    (:begin | :lead_on, :lead) => ends_of(job.gap).is_along(:deck)
    (:clear_rot, :clear) | (:twist, :twist) | (:let_grow | :brace, :lead) => true
    else => false
  }
}

fn escapes(before: Game, after: Game, gap: Gap, danger: Event) -> Bool {
  before.year_ahead().events_at(gap).has(danger)
    and not after.year_ahead().events_at(gap).has(danger)
}

type YearsPlayed = Int where 0 <= it <= 26

test "whenever the keeper asks for a job, it can be done, and bamboo does what she says" (
  seed: weather.Seed,
  years: YearsPlayed,
  picks: [u8; 24],
) {
  set_time_limit(120s)
  every_job = Task.all.flat_map(task => gaps_where(_ => true).map(gap => Job { task, gap }))
  for start in [player.play(seed, years), visits.rotting_handrail()] {
    var game = start.game()
    for pick in picks {
      advice = advice_for(game, game.year_ahead())
      asked = every_job.filter(it => follows(advice, game, it))
      expect advice is :rest | :beyond_saving | :keep or not asked.is_empty()

      // The player takes her advice half of the time.
      allowed = every_job.filter(it => game.refusal_of(it) is none)
      choices = if pick % 2 == 0 and not asked.is_empty() { asked } else { allowed }
      if choices.is_empty() {
        game.pass_year()
      } else {
        game.work(choices[Int(pick) / 2 % choices.size])
      }
    }
  }
}
