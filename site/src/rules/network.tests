import ./helpers { deck, grown, network_of, root_count }
import ./lattice { ends_of }
import ./places { between }

test "a break kills the roots beyond it, unless they've fused to the other tree's" {
  expect root_count(network_of(deck(:fused)[1..])) == 6
  expect root_count(network_of(deck(:twisted(5))[1..])) == 3
  expect root_count(network_of(deck(:touching)[1..])) == 3
}

test "a ring of fused roots can't keep itself alive" {
  ring = [grown(12, 13), grown(13, 4), grown(4, 12, tip: :fused)]
  expect root_count(network_of(ring)) == 0
}

test "a closed triangle adds a fifth to each joined root that it touches" {
  braces = [grown(12, 4), grown(13, 4, tip: :fused), grown(12, 3, tip: :reaching(1))]
  network = network_of(deck(:fused) + braces)
  strengths = [10, 11, 12, 13, 14].map(west => network.strength(between(west, west + 1)))
  expect strengths == [50, 60, 60, 60, 50]
  expect network.strength(between(12, 3)) == 50
}

test "a triangle isn't closed until its last side has fused" {
  network = network_of(deck(:fused) + [grown(12, 4), grown(13, 4, tip: :twisted(5))])
  expect network.strength(between(12, 13)) == 50
}

test "a tree closes the triangle beside it" {
  network = network_of([grown(9, 10), grown(0, 1), grown(9, 1, tip: :fused)])
  expect network.strength(between(9, 10)) == 60
}

test "the roots that live are those that a plain flood from the trees gets to" (
  placed: [(Gap, Root)],
) {
  var roots: List<Root?> = List.filled(gap_count, none)
  for (gap, root) in deck(:fused) + placed { roots[gap] = root }
  var wet = Set.of(tree_spots)
  for _ in 0..spot_count {
    for gap, found in roots {
      (west, east) = (ends_of(gap).west, ends_of(gap).east)
      if found is some(root)
          and root.tip is :settled | :fused
          and (wet.has(west) or wet.has(east)) {
        wet.add(west)
        wet.add(east)
      }
    }
  }

  for gap, found in Network.of(roots).roots {
    expect (found is not none) == (roots[gap] is some(root) and wet.has(root.base_spot(gap)))
  }
}
