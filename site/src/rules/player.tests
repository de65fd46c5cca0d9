// A careful player, for the tests that need a game in its middle or at its end.
import ./diary { Diary }
import ./game { Game }
import ./lattice { Gap, ends_of, gaps_where }
import ./places { deck_places }
import ./weather { Seed }
import ./work { Job, Task }

fn jobs_where(task: Task, is_wanted: fn(Gap) -> Bool) -> List<Job> {
  gaps_where(is_wanted).map(gap => Job { task, gap })
}

// The jobs that are worth doing, with the most urgent first.
fn wishes(game: Game, builds_braces: Bool) -> List<Job> {
  ahead = game.year_ahead()
  var jobs = jobs_where(:bamboo, gap => ahead.events_at(gap).any(it => it is :snapped | :loosened))
  jobs += jobs_where(:clear, _ => true)
  jobs += jobs_where(:twist, _ => true)
  jobs += jobs_where(:lead, gap => deck_places.has(gap))
  jobs += jobs_where(:stone, gap => deck_places.has(gap) and wants_stone(game, gap))
  if builds_braces {
    jobs += jobs_where(:lead, gap => ends_of(gap).has_row(:rail))
    jobs += jobs_where(:lead, _ => true).sorted_by(job => weakest_deck_beside(game, job.gap))
  }

  jobs
}

fn weakest_deck_beside(game: Game, gap: Gap) -> Int {
  beside = gaps_where(other => deck_places.has(other) and ends_of(other).meets(ends_of(gap)))
  beside.map(other => game.bridge.strength(other)).min() else Int.max_value()
}

fn wants_stone(game: Game, gap: Gap) -> Bool {
  game.bridge.roots[gap] is some(root) and not root.has_stone and root.wood >= 20
}

const first_gorge = Diary {}.seed

// The player gives up on a bridge that isn't finished by then.
const most_years = 60

// Plays until the whole village has crossed.
pub fn whole_game(seed: Seed = first_gorge, builds_braces: Bool = true) -> Diary {
  first_years(most_years, seed: seed, builds_braces: builds_braces)
}

// Plays this many years, or fewer if the whole village has crossed by then.
pub fn first_years(years: Int, seed: Seed = first_gorge, builds_braces: Bool = true) -> Diary {
  var diary = Diary { seed }, game = Game(seed)
  while diary.years.size < years and game.next_party() is not none {
    while wishes(game, builds_braces).first_where(job => game.refusal_of(job) is none)
        is some(job) {
      game.work(job) catch _ { panic("the job was allowed") }
      diary.jobs.push(job)
    }

    game.pass_year()
    diary.end_year()
  }

  diary
}
