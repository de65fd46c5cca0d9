// What a season does to the wood of one root: it thickens, rots or snaps, and its bamboo decays.
import ./lattice { Gap, ends_of, gap_count }
import ./network { Network }
import ./root { Root, rotted_through, stone_weight, thickest_wood }
import ./weather { Season, Weather }

// A root that carries nothing stops thickening here.
pub const slender_wood = 50

// Bamboo holds this much against a monsoon for each season that it has left.
pub const bamboo_hold = 5

// A stone is a modest load if it's no more than half of what the root bears.
pub const strength_for_stone = stone_weight * 2

// Rot that has got this far spreads to the roots that it meets.
pub const spreading_rot = 2

// All that a season brings. `trodden` has the gaps that villagers walk over every day.
pub data Conditions { season: Season, weather: Weather, trodden: List<Gap> = [] }

pub type Load = idle | stone | footsteps | stone_and_footsteps | straining

// Footsteps are always a modest load, since nobody steps on a root that can't bear them.
pub table load_of(has_stone: Bool, bears_stone: Bool, is_trodden: Bool) -> Load {
  true  | false | _     => :straining
  true  | true  | true  => :stone_and_footsteps
  true  | true  | false => :stone
  false | _     | true  => :footsteps
  false | _     | false => :idle
}

pub fn load_on(network: Network, gap: Gap, trodden: [Gap]) -> Load {
  has_stone = network.roots[gap] is some(root) and root.has_stone
  load_of(has_stone, has_stone and network.strength(gap) >= strength_for_stone, trodden.has(gap))
}

// The wood that a root puts on in a season.
fn growth_of(root: Root, load: Load) -> Int {
  if root.rot > 0 { return 0 }
  growth = match load {
    :straining => 0
    :idle => (slender_wood - root.wood).clamp(0, 2)
    :stone | :footsteps => 3
    :stone_and_footsteps => 4
  }

  min(growth, thickest_wood - root.wood)
}

// The most force that the root in this gap can stand in a monsoon.
pub fn hold_of(network: Network, gap: Gap) -> Int {
  root = network.roots[gap] else return 0
  network.strength(gap) + root.bamboo * bamboo_hold
}

pub fn snaps(network: Network, gap: Gap, conditions: Conditions) -> Bool {
  conditions.season == :monsoon and conditions.weather.monsoon.force_on(gap) > hold_of(network, gap)
}

fn is_beside_rot(network: Network, gap: Gap) -> Bool {
  for other in 0..gap_count {
    is_spreading = network.roots[other] is some(root) and root.rot >= spreading_rot
    if is_spreading and ends_of(other).meets(ends_of(gap)) { return true }
  }

  false
}

fn rot_after(network: Network, gap: Gap, root: Root, conditions: Conditions) -> Int {
  if conditions.season != :autumn or root.tip is :reaching(_) { return root.rot }
  is_infected = root.rot > 0 or conditions.weather.spores.has(gap) or is_beside_rot(network, gap)
  if is_infected { root.rot + 1 } else { 0 }
}

// There's a root in this gap, and the season neither snaps it nor rots it through.
pub spec fn withstands(network: Network, gap: Gap, conditions: Conditions) -> Bool {
  root = network.roots[gap] else return false
  match conditions.season {
    :monsoon => conditions.weather.monsoon.force_on(gap) <= network.strength(gap) + 5 * root.bamboo
    :autumn => root.rot < 3 or root.tip is :reaching(_)
    :spring | :winter => true
  }
}

// A season never thins a root, heals its rot, renews its bamboo or moves its stone.
pub spec fn is_older(before: Root, after: Root, season: Season) -> Bool {
  after.heading == before.heading
    and after.has_stone == before.has_stone
    and after.bamboo == max(before.bamboo - 1, 0)
    and before.wood <= after.wood <= before.wood + 4
    and before.rot <= after.rot <= before.rot + (if season == :autumn { 1 } else { 0 })
}

// A stone or footsteps add 3 kg and both add 4, up to 320. With neither, it's 2 kg, up to 50. Rot
// stops all growth, and so does a stone on a root that bears less than 20 kg.
pub spec fn wood_due(root: Root, strength: Int, is_trodden: Bool) -> Int {
  if root.rot > 0 or (root.has_stone and strength < 20) { return root.wood }
  if root.has_stone and is_trodden { return min(root.wood + 4, 320) }
  if root.has_stone or is_trodden { return min(root.wood + 3, 320) }
  max(root.wood, min(root.wood + 2, 50))
}

// Each autumn, rot gets worse, starts where there are spores, and spreads from its second year. It
// spares a root that's still reaching.
pub spec fn is_rotting(network: Network, gap: Gap, conditions: Conditions) -> Bool {
  root = network.roots[gap] else return false
  is_exposed = conditions.weather.spores.has(gap) or any other in 0..gap_count {
    network.roots[other] is some(neighbor)
      and neighbor.rot >= 2
      and ends_of(other).meets(ends_of(gap))
  }

  conditions.season == :autumn and root.tip is not :reaching(_) and (root.rot > 0 or is_exposed)
}

// The root in this gap a season later, or none if it has snapped or rotted through.
pub fn aged(network: Network, gap: Gap, conditions: Conditions) -> Root? {
  claim (result is not none) == withstands(network, gap, conditions)
  claim if result is some(after) {
    network.roots[gap] is some(before)
      and after.tip == before.tip
      and is_older(before, after, conditions.season)
      and after.wood == wood_due(before, network.strength(gap), conditions.trodden.has(gap))
      and (after.rot > before.rot) == is_rotting(network, gap, conditions)
  }

  root = try network.roots[gap]
  rot = rot_after(network, gap, root, conditions)
  if rot == rotted_through or snaps(network, gap, conditions) { return none }
  growth = growth_of(root, load_on(network, gap, conditions.trodden))
  Root { ..root, wood: root.wood + growth, rot, bamboo: max(root.bamboo - 1, 0) }
}
