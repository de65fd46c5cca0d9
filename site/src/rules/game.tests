import json
import ./diary { Diary }
import ./games
import ./helpers { deck, network_of, root_count }
import ./lattice { Gap, gap_count }
import ./places { allowed_jobs, d, h, jobs_of, upper_brace }
import ./player
import ./work { Task }

test "a year has six days of work, and the days that aren't used aren't kept" {
  var game = Game(1)
  game.work(Job { task: :lead, gap: d(1) })
  game.work(Job { task: :lead, gap: d(7) })
  expect game.days_left == 2
  game.pass_year()
  expect (game.year, game.days_left) == (2, 6)
  for job in jobs_of(:lead, [d(2), d(6), h(1)]) { game.work(job) }
  expect game.work(Job { task: :bamboo, gap: d(1) }) fails Refusal.no_days
}

test "a careful player gets the whole village across in about thirty years" {
  set_time_limit(120s)
  for seed in 1..=6 {
    game = player.whole_game(seed: u32(seed)).game()
    expect game.album.map(photo => photo.crossing.party) == Party.all
    expect 24 <= game.album[4].year <= 36
    expect game.days_a_year() == 11
  }
}

test "a single cable carries the harvest, but never a wedding" {
  expect player.whole_game(seed: 1, builds_braces: false).game().next_party() == some(:wedding)
}

test "a sound bridge that bears three parties takes them a year apart, however late it is" {
  year = each(1, 40, 1_000_000)
  var game = Game { ..Game(1), year, bridge: network_of(deck(:fused, wood: 320)) }
  for _ in 0..4 {
    for gap in lattice.gaps_where(gap => (game.bridge.roots[gap]?.rot else 0) > 0) {
      game.work(Job { task: :clear, gap })
    }

    game.pass_year()
  }

  expect game.album.map(photo => (photo.year - year, photo.crossing.party))
    == [(0, Party.child), (1, :basket), (2, :harvest)]
}

test "a diary's refused jobs change nothing" {
  stray = Job { task: :lead, gap: d(4) }
  expect Diary { seed: 1, jobs: [stray] }.game() == Game(1)
}

// A job's number picks one of the jobs that are allowed, since few random ones would be.
fn do_some_job(edit game: Game, pick: u8) -> Job? {
  allowed = allowed_jobs(game)
  if allowed.is_empty() { return none }
  job = allowed[Int(pick) % allowed.size]
  game.work(job) catch _ { panic("refused") }
  job
}

test "a diary replays to the very game that was played" (seed: Seed, picks: [[u8; 5]; 8]) {
  set_time_limit(120s)
  var game = Game(seed), diary = Diary { seed }
  for year, year_picks in picks {
    if year > 0 {
      game.pass_year()
      diary.end_year()
    }

    for pick in year_picks {
      if do_some_job(edit game, pick) is some(job) { diary.jobs.push(job) }
    }
  }

  expect json.decode<Diary>(json.encode(diary)).game() == game
}

test "however a game is played, each fusion comes in the sixth season after its twist" (
  seed: Seed,
  picks: [[u8; 5]; 8],
) {
  set_time_limit(120s)
  var game = Game(seed), held = Map<Gap, Int>()
  for year_picks in picks {
    for pick in year_picks { _ = do_some_job(edit game, pick) }
    for stage in game.year_ahead().stages {
      for gap in 0..gap_count {
        is_twisted = stage.before.roots[gap] is some(root) and root.tip is :twisted(_)
        held[gap] = if is_twisted { (held.get(gap) else 0) + 1 } else { 0 }
        is_fused = stage.after.roots[gap]?.tip == some(:fused)
        if is_fused and stage.before.roots[gap]?.tip != some(:fused) { expect held.get(gap) == 6 }
        if stage.events_at(gap).has(:loosened) { held[gap] = 0 }
      }
    }

    game.pass_year()
  }
}

test "any bridge can be cut right back, a root and a day at a time, and keeps its album" (
  seed: Seed,
  years: games.YearsPlayed,
  picks: [u8; 6],
) {
  set_time_limit(120s)
  start = games.wanderings(seed, years, picks)[5]
  var game = copy start
  for left in reverse 0..helpers.root_count(start.bridge) {
    game = Game { ..game, days_left: 1 }
    open = lattice.gaps_where(gap => game.refusal_of(Job { task: :cut, gap }) is none)
    expect not open.is_empty()
    game.work(Job { task: :cut, gap: open[Int(picks[left % 6]) % open.size] })
    expect root_count(game.bridge) == left and game.days_left == 0
  }

  expect game.album == start.album
}

test "a twist never fuses with a root that was cut, even if its place is led again at once" {
  (rail, brace) = (h(1), upper_brace(1))
  var diary =
    games.loose_brace(jobs: [Job { task: :twist, gap: brace }, Job { task: :bamboo, gap: brace }])
  diary.end_year()
  var game = diary.game()
  expect game.bridge.roots[brace]?.tip == some(:twisted(4))
  for task in [Task.cut, :lead] { game.work(Job { task, gap: rail }) }
  expect game.year_ahead().count(:fused) == 0
  game.pass_year()
  expect [brace, rail].map(gap => game.bridge.roots[gap]?.tip) == [some(:settled), some(:touching)]
}
