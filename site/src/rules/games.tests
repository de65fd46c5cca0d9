// The sample games that tests share. Each is in the first gorge, unless it gives a seed.
import json
import ./diary { Diary }
import ./game { Game }
import ./lattice { Gap }
import ./places { allowed_jobs, d, h, jobs_of, upper_brace }
import ./player
import ./weather { Seed }
import ./work { Job }

pub fn new_game() -> Diary { Diary {} }

// The first years of a game in which nothing is grown but the deck. Its halves meet in the fourth
// year, are twisted in the fifth, and fuse in the sixth.
pub fn deck_years(count: Size) -> Diary {
  jobs = [
    jobs_of(:lead, [d(1), d(7)]),
    jobs_of(:lead, [d(2), d(6)]),
    jobs_of(:lead, [d(3), d(5)]),
    jobs_of(:lead, [d(4)]),
    jobs_of(:twist, [d(4)]),
  ]

  Diary { years: List.filled_by(count, year => jobs.get(year) else []) }
}

// The deck and most of a handrail are grown. It has 6 days, a steady monsoon, and a heavy one next.
pub fn year_six(propped: [Gap] = []) -> Diary {
  Diary {
    years: [
      jobs_of(:lead, [d(1), d(7), h(1)]),
      jobs_of(:lead, [d(2), d(6), h(2)]),
      jobs_of(:lead, [d(3), d(5), h(3)]),
      jobs_of(:lead, [d(4), h(4), h(8)]),
      jobs_of(:twist, [d(4)]) + jobs_of(:lead, [h(5), h(7)]),
    ],
    jobs: jobs_of(:bamboo, propped),
  }
}

// Nothing was done in year 6, and spores landed on D6. It has 7 days.
pub fn year_seven(propped: [Gap] = []) -> Diary {
  var diary = year_six()
  diary.end_year()
  Diary { ..diary, jobs: jobs_of(:bamboo, propped) }
}

const first_release_save: [u8] = embed "golden/finished_game.json"

// A whole game, as the first release saved it. It opens in year 27.
pub fn finished_game() -> Diary {
  json.try_decode<Diary>(first_release_save.utf8_lossy()) else panic("an old save still opens")
}

// The finished game, after this many more years with no work.
pub fn neglected_bridge(years: Size) -> Diary {
  finished = finished_game()
  Diary { ..finished, years: finished.years + List.filled(years, []) }
}

// It's year 3, and the brace from the west landing lies loose against H1, on old bamboo.
pub fn loose_brace(jobs: [Job] = []) -> Diary {
  Diary { years: [jobs_of(:lead, [h(1), upper_brace(1)]), []], jobs }
}

// It's year 10 or later, and H1 to H3 have been left alone since year 7. H2 has rot.
pub fn neglected_handrail(year: Int, jobs: [Job] = []) -> Diary {
  led = [1, 2, 3].map(place => jobs_of(:lead, [h(place)]))
  Diary { years: led + [[], [], [], jobs_of(:bamboo, [h(3)])] + List.filled(year - 8, []), jobs }
}

// Year 7, with a day left. H1 will rot through in the autumn. Of the two tips that lie against it,
// one will take its place, and the other will lose its twist and catch the rot.
pub fn rotting_handrail() -> Diary {
  brace = upper_brace(1)
  meeting: List<Gap> = [h(1), brace, upper_brace(2)]
  Diary {
    seed: 56,
    years: [jobs_of(:lead, [d(1)]), jobs_of(:lead, meeting), [], [], [], jobs_of(:bamboo, [h(1)])],
    jobs: jobs_of(:bamboo, meeting) + jobs_of(:clear, [brace]) + jobs_of(:twist, [brace]),
  }
}

// Nothing has been done until this year, in which these roots are led.
pub fn late_start(year: Int, led: [Gap]) -> Diary {
  Diary { years: List.filled(year - 1, []), jobs: jobs_of(:lead, led) }
}

pub type YearsPlayed = Int where 0 <= it <= 26

// Each game that a careless player goes through, after taking over from a careful one.
pub fn wanderings(seed: Seed, years: YearsPlayed, picks: [u8]) -> List<Game> {
  var game = player.first_years(years, seed: seed).game(), seen = List<Game>()
  for pick in picks {
    seen.push(game)
    allowed = allowed_jobs(game)
    if allowed.is_empty() or pick % 3 == 0 {
      game.pass_year()
    } else {
      game.work(allowed[Int(pick) % allowed.size]) catch _ { panic("the job was allowed") }
    }
  }

  seen
}
