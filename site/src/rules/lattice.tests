test "the lattice is the one in the drawing" {
  expect all_ends.size == gap_count
  expect all_ends.count(ends => ends.is_along(:deck)) == 7
  expect all_ends.count(ends => ends.is_along(:rail)) == 8
  expect all_ends.count(ends => ends.is_along(:keel)) == 8
  expect not all_ends.any(ends => ends.has_row(:rail) and ends.has_row(:keel))
  expect tree_spots.map(spot => column_of(spot)) == [0, last_column, 1, 15, 0, last_column]
}

test "a tree is the third side of the four triangles beside it" {
  expect triangles.count(triangle => triangle.sides.size == 3) == 26
  expect triangles.count(triangle => triangle.sides.size == 2) == 4
  expect triangles.size == 30
}

test "ten triangles touch a gap in the middle of the deck, and eight touch one at its end" {
  deck = gaps_where(gap => ends_of(gap).is_along(:deck))
  touching = deck.map(gap => triangles.count(triangle => triangle.touches(gap)))
  expect touching == [8, 10, 10, 10, 10, 10, 8]
}
