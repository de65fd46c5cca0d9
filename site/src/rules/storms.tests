// Games in the first gorge that have a storm on the way.
import json
import ./diary { Diary }
import ./game { Game }
import ./helpers { between }
import ./lattice { Gap, gaps_where }
import ./player
import ./weather { Seed }
import ./work { Job, Task }

// The deck's places are D1 to D7, and the handrail's H1 to H8, from the west.
pub fn d(place: Int) -> Gap { between(8 + place, 9 + place) }

pub fn h(place: Int) -> Gap { between(place - 1, place) }

pub fn jobs_of(task: Task, gaps: [Gap]) -> List<Job> { gaps.map(gap => Job { task, gap }) }

// It has 6 days, a steady monsoon, and a heavy one next.
pub fn year_six(propped: [Gap] = []) -> Diary {
  Diary {
    years: [
      jobs_of(:lead, [d(1), d(7), h(1)]),
      jobs_of(:lead, [d(2), d(6), h(2)]),
      jobs_of(:lead, [d(3), d(5), h(3)]),
      jobs_of(:lead, [d(4), h(4), h(8)]),
      jobs_of(:twist, [d(4)]) + jobs_of(:lead, [h(5), h(7)]),
    ],
    jobs: jobs_of(:bamboo, propped),
  }
}

// Nothing was done in year 6, and spores landed on D6. It has 7 days.
pub fn year_seven(propped: [Gap] = []) -> Diary {
  var diary = year_six()
  diary.end_year()
  Diary { ..diary, jobs: jobs_of(:bamboo, propped) }
}

const first_release_save: [u8] = embed "golden/finished_game.json"

// A whole game, as the first release saved it. It opens in year 27.
pub fn finished_game() -> Diary {
  json.try_decode<Diary>(first_release_save.utf8_lossy()) else panic("an old save still opens")
}

// It's year 3, and the brace from the west landing lies loose against H1, on old bamboo.
pub fn loose_brace(jobs: [Job] = []) -> Diary {
  Diary { years: [jobs_of(:lead, [h(1), between(9, 1)]), []], jobs }
}

// It's year 10 or later, and H1 to H3 have been left alone since year 7. H2 has rot.
pub fn neglected_handrail(year: Int, jobs: [Job] = []) -> Diary {
  led = [1, 2, 3].map(place => jobs_of(:lead, [h(place)]))
  Diary { years: led + [[], [], [], jobs_of(:bamboo, [h(3)])] + List.filled(year - 8, []), jobs }
}

// Nothing has been done until this year, in which these roots are led.
pub fn late_start(year: Int, led: [Gap]) -> Diary {
  Diary { years: List.filled(year - 1, []), jobs: jobs_of(:lead, led) }
}

pub type YearsPlayed = Int where 0 <= it <= 26

// Each game that a careless player goes through, after taking over from a careful one.
pub fn wanderings(seed: Seed, years: YearsPlayed, picks: [u8]) -> List<Game> {
  every_job = Task.all.flat_map(task => jobs_of(task, gaps_where(_ => true)))
  var game = player.play(seed, years).game(), games = List<Game>()
  for pick in picks {
    games.push(game)
    allowed = every_job.filter(job => game.refusal_of(job) is none)
    if allowed.is_empty() or pick % 3 == 0 {
      game.pass_year()
    } else {
      game.work(allowed[Int(pick) % allowed.size]) catch _ { panic("the job was allowed") }
    }
  }

  games
}
