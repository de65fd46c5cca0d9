import ./helpers { deck, grown, network_of, root_count }
import ./lattice { ends_of }
import ./places { d, h, upper_brace }

test "a break kills the roots beyond it, unless they've fused to the other tree's" {
  expect root_count(network_of(deck(:fused)[1..])) == 6
  expect root_count(network_of(deck(:twisted(5))[1..])) == 3
  expect root_count(network_of(deck(:touching)[1..])) == 3
}

test "a ring of fused roots can't keep itself alive" {
  ring = [
    grown(d(4)),
    grown(upper_brace(8), heading: :west),
    grown(upper_brace(7), heading: :west, tip: :fused),
  ]
  expect root_count(network_of(ring)) == 0
}

test "a closed triangle adds a fifth to each joined root that it touches" {
  braces = [
    grown(upper_brace(7)),
    grown(upper_brace(8), heading: :west, tip: :fused),
    grown(upper_brace(6), heading: :west, tip: :reaching(1)),
  ]
  network = network_of(deck(:fused) + braces)
  strengths = [d(2), d(3), d(4), d(5), d(6)].map(gap => network.strength(gap))
  expect strengths == [50, 60, 60, 60, 50]
  expect network.strength(upper_brace(6)) == 50
}

test "a triangle isn't closed until its last side has fused" {
  network = network_of(
    deck(:fused) + [grown(upper_brace(7)), grown(upper_brace(8), heading: :west, tip: :twisted(5))]
  )
  expect network.strength(d(4)) == 50
}

test "a tree closes the triangle beside it" {
  network = network_of([grown(d(1)), grown(h(1)), grown(upper_brace(1), tip: :fused)])
  expect network.strength(d(1)) == 60
}

test "the roots that live are those that a plain flood from the trees gets to" (
  placed: [(Gap, Root)],
) {
  var roots: List<Root?> = List.filled(gap_count, none)
  for (gap, root) in deck(:fused) + placed { roots[gap] = root }
  var wet = Set.of(tree_spots)
  for _ in 0..spot_count {
    for gap, found in roots {
      (west, east) = (ends_of(gap).west, ends_of(gap).east)
      if found is some(root)
          and root.tip is :settled | :fused
          and (wet.has(west) or wet.has(east)) {
        wet.add(west)
        wet.add(east)
      }
    }
  }

  for gap, found in Network.of(roots).roots {
    expect (found is not none) == (roots[gap] is some(root) and wet.has(root.base_spot(gap)))
  }
}
