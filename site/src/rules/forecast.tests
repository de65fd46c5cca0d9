import ./diary { Diary }
import ./games
import ./helpers { deck, grown, network_of }
import ./places { d, h, jobs_of, keel, upper_brace }
import ./root { Root }
import ./weather { Seed }

fn marked_in(diary: Diary, mark: Mark) -> List<Gap> { Forecast.of(diary.game()).marked(mark) }

test "eight roots are amber in year 6, and then red, with a ninth where spores landed" {
  eight: List<Gap> = [d(3), d(4), d(5), h(3), h(4), h(5), h(7), h(8)]
  expect marked_in(games.year_six(), :red).is_empty()
  expect marked_in(games.year_six(), :amber) == eight.sorted()
  expect marked_in(games.year_seven(), :red) == (eight + [d(6)]).sorted()
  expect marked_in(games.year_seven(), :amber).is_empty()
}

test "a twist whose bamboo won't last is amber, until it gets more" {
  brace = upper_brace(1)
  twist = jobs_of(:twist, [brace])
  expect marked_in(games.loose_brace(jobs: twist), :amber) == [brace]
  for mark in Mark.all {
    expect marked_in(games.loose_brace(), mark).is_empty()
    expect marked_in(games.loose_brace(jobs: twist + jobs_of(:bamboo, [brace])), mark).is_empty()
  }
}

test "a root is marked as soon as it's led" {
  expect marked_in(games.late_start(10, [d(1)]), :amber) == [d(1)]
  expect marked_in(games.late_start(11, [keel(1)]), :red) == [keel(1)]
}

test "rot that's already there goes on growing, and turns its root amber" {
  diary = Diary {
    seed: 56,
    years: [[], jobs_of(:lead, [h(1)]), [], [], []],
    jobs: jobs_of(:bamboo, [h(1)]),
  }

  expect diary.game().bridge.roots[h(1)]?.rot == 2
  expect marked_in(diary, :amber) == [h(1)]
}

test "this year's dangers come true wherever spores land, and amber turns red if none take hold" (
  seed: Seed,
  years: games.YearsPlayed,
  picks: [u8; 8],
) {
  set_time_limit(120s)
  for game in games.wanderings(seed, years, picks) {
    var later = copy game
    later.pass_year()
    (before, real, after) = (Forecast.of(game), game.year_ahead(), Forecast.of(later))
    has_new_spores = real.weather.spores.any(gap => real.events_at(gap).has(:began_to_rot))
    expect before.breaks_the_way()
      == (crossing.judge(game.bridge) is not none and crossing.judge(later.bridge) is none)
    for gap in 0..lattice.gap_count {
      expect danger_at(before.this_year, gap) == danger_at(real, gap)
      if not has_new_spores and before.mark_at(gap) != some(:red) {
        expect (before.mark_at(gap) == some(:amber)) == (after.mark_at(gap) == some(:red))
      }
    }
  }
}

test "a deck root that snaps breaks the way only if there's no way round it" {
  (gap, root) = grown(d(4), tip: :fused, wood: 5)
  frail = deck(:fused) + [(gap, Root { ..root, bamboo: 0 })]
  expect Forecast(network_of(frail), :heavy, :gentle).breaks_the_way()
  expect not Forecast(network_of(deck(:fused, wood: 5)), :gentle, :fierce).breaks_the_way()
  with_detour = Forecast(
    network_of(frail + [grown(upper_brace(7)), grown(upper_brace(8), heading: :west, tip: :fused)]),
    :heavy,
    :gentle,
  )
  expect with_detour.marked(:red) == [gap] and not with_detour.breaks_the_way()
}
