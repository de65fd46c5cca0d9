// Ways for the rules' tests to build a network, with no game behind it.
import ./lattice { Ends, Gap, Spot, ends_of, gap_count, gaps_where }
import ./network { Network }
import ./places { between }
import ./root { Root, Tip, Wood }

// A root that sprouts at `from` and heads for `to`.
pub fn grown(from: Spot, to: Spot, tip: Tip = :settled, wood: Wood = 50) -> (Gap, Root) {
  gap = between(from, to)
  (gap, Root { heading: if ends_of(gap).west == from { :east } else { :west }, tip, wood })
}

pub fn network_of(placed: [(Gap, Root)]) -> Network {
  var roots: List<Root?> = List.filled(gap_count, none)
  for (gap, root) in placed { roots[gap] = root }
  Network.of(roots)
}

// Three roots from each bank, and one more from the west that meets the east's.
pub fn deck(middle: Tip, wood: Wood = 50) -> List<(Gap, Root)> {
  halves: List<(Spot, Spot)> = [(9, 10), (10, 11), (11, 12), (16, 15), (15, 14), (14, 13)]
  halves.map(((from, to)) => grown(from, to, wood: wood)) + [grown(12, 13, tip: middle, wood: wood)]
}

pub fn root_count(network: Network) -> Int { network.roots.count(root => root is not none) }
