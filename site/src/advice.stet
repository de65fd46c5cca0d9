// What the bridge's keeper thinks should be done next.
import ./rules/aging { strength_for_stone }
import ./rules/crossing { Crossing, is_safe }
import ./rules/forecast { Forecast, danger_at }
import ./rules/game { Game }
import ./rules/lattice { Gap, gaps_where, is_deck }
import ./rules/propping { Prop }
import ./rules/root { thickest_wood }
import ./rules/trails { Trail }
import ./rules/work { Job, Task }

pub table Advice | words: Str {
  prop_up        | "This monsoon will snap the roots marked in red. The one lit in blue needs Bamboo this year."
  hold_twist     | "The rains will work a twist loose this year. Put fresh Bamboo under the root lit in blue."
  prop_ahead     | "The amber roots will be in danger next year. Put fresh Bamboo under the one lit in blue."
  beyond_saving  | "Not even new bamboo will hold what's marked in red. Lead such roots in a gentler year."
  rest           | "That's all that we can do this year. Now it's the trees' turn."
  clear_rot      | "There's rot in the wood. Clear it before it spreads."
  lift_stone     | "A stone is too heavy for its root. Lift it off until the root bears 20 kg."
  twist          | "Two roots are touching. Twist them together, and in six seasons they'll fuse."
  begin          | "Our grandchildren will walk here. Choose the golden + at each tree, to lead a root out."
  lead_on        | "Lead the deck on from both banks, until its two halves meet."
  let_grow       | "The deck needs time now. Any spare days can go on a handrail. Then let the year pass."
  lay_stones     | "A root thickens under a modest load. Lay a Stone on each deck root that bears 20 kg."
  brace          | "Close triangles beside the weakest roots. Each adds a fifth to every root that it touches."
  keep           | "It's done, and it's never done. Keep the rot out, and it will outlive us all."
}

pub fn Advice.is_for_bamboo(self) -> Bool { self is :prop_up | :hold_twist | :prop_ahead }

// `prop` is the root that Prop up would take.
pub fn advice_for(game: Game, ahead: Forecast, prop: Prop?) -> Advice {
  spec has_no_mending = mending_advice(game) is none
  spec has_no_other_job = has_no_mending and building_advice(game) is none
  claim result.is_for_bamboo()
    == (game.days_left > 0
      and prop is some(root)
      and (root.mark == :red
        or (has_no_mending and ahead.marked(:amber).size > 6 + game.album.size)
        or has_no_other_job))

  // Giving up on a root never hides a job that could be done.
  claim if result == :beyond_saving { game.days_left > 0 and prop is none and has_no_other_job }

  // She calls the bridge done only once the whole village has crossed, and while it still could.
  spec is_finished = game.album.size >= 5 and any trail: Trail { is_safe(trail, game.bridge, 600) }
  claim if result == :keep { is_finished }
  claim if is_finished and game.days_left > 0 { result != :rest }

  if game.days_left == 0 { return :rest }
  if prop is some(pressing) and pressing.mark == :red {
    is_twist = danger_at(ahead.this_year, pressing.gap) == some(:loosened)
    return if is_twist { :hold_twist } else { :prop_up }
  }

  if mending_advice(game) is some(advice) { return advice }

  // Next year's days wouldn't be enough for them all, so some have to be propped now.
  if prop is not none and ahead.marked(:amber).size > game.days_a_year() { return :prop_ahead }
  if building_advice(game) is some(advice) { return advice }
  if prop is not none { return :prop_ahead }
  if ahead.this_year.count(:snapped) > 0 { return :beyond_saving }
  if is_bridge_finished(game) { :keep } else { :rest }
}

// The village has crossed, and still could. A bridge may have weakened since it did.
fn is_bridge_finished(game: Game) -> Bool {
  game.next_party() is none and Crossing.find(game.bridge, :village) is not none
}

fn mending_advice(game: Game) -> Advice? {
  if not open_to(game, :clear).is_empty() { return :clear_rot }
  if not gaps_where(gap => aging.load_on(game.bridge, gap, []) == :straining).is_empty() {
    return :lift_stone
  }

  if open_to(game, :twist).is_empty() { none } else { :twist }
}

fn building_advice(game: Game) -> Advice? {
  if is_bridge_finished(game) { return none }
  is_joined = crossing.judge(game.bridge) is not none
  is_in_use = is_joined and not game.album.is_empty()
  if is_in_use and open_to(game, :stone).any(gap => is_deck(gap) and wants_stone(game, gap)) {
    return :lay_stones
  }

  // All the rest is about leading roots, which takes more than one day.
  sprouts = open_to(game, :lead)
  if sprouts.is_empty() { return none }
  if is_in_use { return :brace }
  if is_joined or not sprouts.any(is_deck) { return :let_grow }
  if game.year == 1 { :begin } else { :lead_on }
}

fn open_to(game: Game, task: Task) -> List<Gap> {
  gaps_where(gap => game.refusal_of(Job { task, gap }) is none)
}

fn wants_stone(game: Game, gap: Gap) -> Bool {
  root = game.bridge.roots[gap] else return false
  not root.has_stone
    and root.wood < thickest_wood
    and game.bridge.strength(gap) >= strength_for_stone
}
