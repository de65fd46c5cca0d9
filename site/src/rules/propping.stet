// Which root most needs fresh bamboo.
import ./forecast { Forecast, Mark }
import ./game { Game }
import ./lattice { Gap, column_of, ends_of, gap_count, is_deck, last_column, row_of }
import ./work { Job }

pub data Prop { gap: Gap, mark: Mark }

// The most pressing root that fresh bamboo would save. It's none if no day is left.
pub fn next_prop(game: Game) -> Prop? {
  claim if result is some(prop) { is_worthwhile(game, prop) }
  claim every other: Prop {
    if is_worthwhile(game, other) { result is some(prop) and not (other.rank() < prop.rank()) }
  }

  // It never offers a job that would be refused.
  claim if result is some(prop) {
    game.refusal_of(Job { task: :bamboo, gap: prop.gap }) is none
  }

  // No day goes on a root that would still die by the end of the year that it's marked for.
  claim if result is some(prop)
      and work.after_job(game.bridge, Job { task: :bamboo, gap: prop.gap }) returns propped
      and Forecast(propped, game.monsoon_after(0), game.monsoon_after(1)) returns after {
    after.this_year.stages[3].after.roots[prop.gap] is not none
      and (prop.mark == :red or after.next_year.stages[3].after.roots[prop.gap] is not none)
  }

  ahead = Forecast.of(game)
  var best: Prop? = none
  for gap in 0..gap_count {
    invariant every other: Prop {
      if other.gap < gap and is_worthwhile(game, other) {
        best is some(found) and not (other.rank() < found.rank())
      }
    }

    prop = Prop { gap, mark: ahead.mark_at(gap) else continue }
    if best is some(other) and not (prop.rank() < other.rank()) { continue }
    if would_save(game, prop) { best = prop }
  }

  best
}

spec fn is_worthwhile(game: Game, prop: Prop) -> Bool {
  Forecast.of(game).mark_at(prop.gap) == prop.mark and would_save(game, prop)
}

// The lowest is the most pressing: red, then the deck, then nearest a bank, western and higher.
fn Prop.rank(self) -> (Bool, Bool, Int, Int, Int) {
  ends = ends_of(@gap)

  // These are twice the middle's column and row, so that they're whole.
  column = column_of(ends.west) + column_of(ends.east)
  row = Int(row_of(ends.west)) + Int(row_of(ends.east))
  (@mark != :red, not is_deck(@gap), min(column, last_column * 2 - column), column, row)
}

// Bamboo has to clear the root's mark, and red turning amber counts. A root that will wither has no
// mark either, so it also has to live through the year that it was marked for.
fn would_save(game: Game, prop: Prop) -> Bool {
  var trial = copy game
  trial.work(Job { task: :bamboo, gap: prop.gap }) catch _ { return false }
  ahead = Forecast.of(trial)
  marked_year = if prop.mark == :red { ahead.this_year } else { ahead.next_year }
  if marked_year.bridge_at_end().roots[prop.gap] is none { return false }
  after = ahead.mark_at(prop.gap) else return true
  prop.mark == :red and after == :amber
}
