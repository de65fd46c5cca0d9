import ./places { deck_places }

test "the lattice is the one in the drawing" {
  expect all_ends.size == gap_count
  expect all_ends.count(ends => ends.is_along(:deck)) == 7
  expect all_ends.count(ends => ends.is_along(:rail)) == 8
  expect all_ends.count(ends => ends.is_along(:keel)) == 8
  expect not all_ends.any(ends => ends.has_row(:rail) and ends.has_row(:keel))
  expect tree_spots.map(spot => column_of(spot)) == [0, last_column, 1, 15, 0, last_column]
}

// A save names each gap by its number, so these can't be put in another order.
test "each gap joins the two spots that it does in the drawing" {
  east_of: List<List<Spot>> = [
    [1], [2, 10], [3, 11], [4, 12], [5, 13], [6, 14], [7, 15], [8, 16], [],
    [1, 10, 18], [2, 11, 19], [3, 12, 20], [4, 13, 21], [5, 14, 22], [6, 15, 23], [7, 16, 24], [],
    [18], [10, 19], [11, 20], [12, 21], [13, 22], [14, 23], [15, 24], [16, 25], [],
  ]

  var drawn = List<Ends>()
  for west in 0..spot_count {
    for east in east_of[west] { drawn.push(Ends { west, east }) }
  }

  expect List.filled_by(gap_count, gap => ends_of(gap)) == drawn
}

test "each triangle is a different three neighbors, and its sides are the gaps between them" {
  expect Set.of(triangles.map(triangle => triangle.corners.sorted())).size == triangles.size
  for triangle in triangles {
    expect Set.of(triangle.corners).size == 3
    for i, a in triangle.corners {
      b = triangle.corners[(i + 1) % 3]
      joining = triangle.sides.count(side => ends_of(side).has(a) and ends_of(side).has(b))
      expect joining == if tree_spots.has(a) and tree_spots.has(b) { 0 } else { 1 }
    }
  }
}

test "a tree is the third side of the four triangles beside it" {
  expect triangles.count(triangle => triangle.sides.size == 3) == 26
  expect triangles.count(triangle => triangle.sides.size == 2) == 4
  expect triangles.size == 30
}

test "ten triangles touch a gap in the middle of the deck, and eight touch one at its end" {
  expect gaps_where(is_deck) == deck_places
  touching = deck_places.map(gap => triangles.count(triangle => triangle.touches(gap)))
  expect touching == [8, 10, 10, 10, 10, 10, 8]
}
