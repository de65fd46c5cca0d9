// Ways for the rules' tests to build a network, with no game behind it.
import ./lattice { Gap, Side, gap_count }
import ./network { Network }
import ./places { d }
import ./root { Root, Tip, Wood }

// A root in this place, which sprouted at its west end unless it's heading west.
pub fn grown(gap: Gap, heading: Side = :east, tip: Tip = :settled, wood: Wood = 50) -> (Gap, Root) {
  (gap, Root { heading, tip, wood })
}

pub fn network_of(placed: [(Gap, Root)]) -> Network {
  var roots: List<Root?> = List.filled(gap_count, none)
  for (gap, root) in placed { roots[gap] = root }
  Network.of(roots)
}

// Three roots from each bank, and D4, which comes from the west to meet D5.
pub fn deck(middle: Tip, wood: Wood = 50) -> List<(Gap, Root)> {
  [d(1), d(2), d(3)].map(gap => grown(gap, wood: wood))
    + [d(7), d(6), d(5)].map(gap => grown(gap, heading: :west, wood: wood))
    + [grown(d(4), tip: middle, wood: wood)]
}

pub fn root_count(network: Network) -> Int { network.roots.count(root => root is not none) }
