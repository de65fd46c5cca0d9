// All that's saved of a game: its gorge, and the jobs that were done each year. The bridge is
// grown again from those, so no saved text can hold a bridge that breaks the rules.
import json { Json }
import ./game { Game }
import ./weather { Seed }
import ./work { Job }

// Everyone starts in the same gorge, and later ones are picked at random.
const first_gorge: Seed = 4

pub data Diary { seed: Seed = first_gorge, years: List<List<Job>> = [], jobs: List<Job> = [] }
pub Diary is Json

pub fn Diary.end_year(edit self) {
  claim @years == old @years + [old @jobs] and @jobs.is_empty() and @seed == old @seed

  @years.push(replace(edit @jobs, []))
}

pub fn Diary.game(self) -> Game { with_jobs(after_years(@seed, @years), @jobs) }

pub fn after_years(seed: Seed, years: [List<Job>]) -> Game {
  // A replay passes no more years than were played, and no fewer.
  claim result.seed == seed and result.year == years.size + 1

  var game = Game(seed)
  for jobs in years {
    game = with_jobs(game, jobs)
    game.pass_year()
  }

  game
}

// The page saves only jobs that were allowed. One that's refused was written by hand, and is
// passed over.
pub fn with_jobs(take game: Game, jobs: [Job]) -> Game {
  claim result.seed == (old game).seed
    and result.year == (old game).year
    and result.album == (old game).album

  for job in jobs {
    game.work(job) catch _ {}
  }

  game
}
