import ./lattice { east_landing, west_landing }

fn open_where(is_open: fn(lattice.Ends) -> Bool) -> List<Bool> {
  List.filled_by(gap_count, gap => is_open(ends_of(gap)))
}

fn way_across(open: [Bool]) -> List<Spot>? { explore([west_landing], open)[east_landing]?.spots }

test "with every gap open, the shortest way is along the deck" {
  expect way_across(open_where(_ => true)) == some([9, 10, 11, 12, 13, 14, 15, 16])
}

test "a trail goes round a hole in the deck" {
  open = open_where(ends => not ends.has_row(:keel) and ends != lattice.Ends { west: 12, east: 13 })
  expect way_across(open)?.size == 9
}

test "with every gap closed, only the starts are reached" {
  found = explore([3, 20], open_where(_ => false))
  expect found.filter_map(trail => trail?.end()) == [3, 20]
}
