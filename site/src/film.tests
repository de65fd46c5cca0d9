import ./rules/diary { after_years }
import ./rules/games
import ./rules/places { d, jobs_of }
import ./rules/player

test "a child who has crossed before stays off a bridge that's no longer strong enough" {
  expect regulars(games.deck_years(6).game()).map(regular => regular.party)
    == [crossing.Party.child]
  weighed_down = Diary { ..games.deck_years(6), jobs: jobs_of(:stone, [d(4)]) }.game()
  expect everyday_scene(weighed_down, regulars(weighed_down), 11.0).procession is none
}

test "the time-lapse of a very long game is no longer than any other" {
  shots = time_lapse(Diary { years: List.filled(160, []) })
  expect shots.size == 160 and shots.all(shot => shot.seconds == 0.125)
}

test "each shot of a time-lapse ends with the bridge that the saved game had after that year" {
  diary = player.first_years(12)
  expect time_lapse(diary).map(shot => shot.after)
    == List.filled_by(12, year => after_years(4, diary.years[..year + 1]).bridge)
}

test "a time-lapse shows a root until the year of its cut" {
  diary = Diary { years: [jobs_of(:lead, [d(1)]), [], jobs_of(:cut, [d(1)]), []] }
  shots = time_lapse(diary)
  expect shots.map(shot => shot.before.roots[d(1)] is not none) == [true, true, false, false]
  expect shots.map(shot => shot.after.roots[d(1)] is not none) == [true, true, false, false]
}
