// The tests' names for the places, which are the lattice's gaps, and for the jobs that are done
// there. Each kind of place is counted from the west.
//
//     h(1) to h(8)                        T---o---o---o---o---o---o---o---T
//     upper_brace(1) to upper_brace(14)     / \ / \ / \ / \ / \ / \ / \
//     d(1) to d(7)                         T---o---o---o---o---o---o---T
//     lower_brace(1) to lower_brace(14)     \ / \ / \ / \ / \ / \ / \ /
//     keel(1) to keel(8)                  T---o---o---o---o---o---o---o---T
import ./game { Game }
import ./lattice { Gap, Spot, ends_of, gap_count, gaps_where }
import ./work { Job, Task }

// The deck's places, which the tickets call D1 to D7.
pub fn d(number: Int) -> Gap { between(8 + number, 9 + number) }

// The handrail's places, which the tickets call H1 to H8.
pub fn h(number: Int) -> Gap { between(number - 1, number) }

pub fn keel(number: Int) -> Gap { between(16 + number, 17 + number) }

// The first goes from the west landing to H1's east end, and the second from there to D1's.
pub fn upper_brace(number: Int) -> Gap { between(9 + number / 2, (number + 1) / 2) }

pub fn lower_brace(number: Int) -> Gap { between(9 + number / 2, 17 + (number + 1) / 2) }

fn between(a: Spot, b: Spot) -> Gap {
  gaps_where(gap => ends_of(gap).has(a) and ends_of(gap).has(b))[0]
}

pub const deck_places: List<Gap> = List.filled_by(7, i => d(i + 1))

pub fn jobs_of(task: Task, gaps: [Gap]) -> List<Job> { gaps.map(gap => Job { task, gap }) }

// Every job that the game would allow just now, a tool at a time.
pub fn allowed_jobs(game: Game) -> List<Job> {
  Task.all
    .flat_map(task => jobs_of(task, gaps_where(_ => true)))
    .filter(job => game.refusal_of(job) is none)
}

test "each place has one name, and each kind is counted from the west" {
  kinds = [
    List.filled_by(8, i => h(i + 1)),
    List.filled_by(14, i => upper_brace(i + 1)),
    deck_places,
    List.filled_by(14, i => lower_brace(i + 1)),
    List.filled_by(8, i => keel(i + 1)),
  ]

  expect Set.of(kinds.flat_map(places => places)).size == gap_count
  for places in kinds {
    for i in 1..places.size {
      expect ends_of(places[i - 1]).east == ends_of(places[i]).west
    }
  }
}
