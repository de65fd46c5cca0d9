// The places where roots can grow. Three rows of spots cross the gorge, and a root fills the gap
// between two neighbors. The spots marked T are part of a tree.
//
//     rail   T---o---o---o---o---o---o---o---T
//               / \ / \ / \ / \ / \ / \ / \
//     deck     T---o---o---o---o---o---o---T
//               \ / \ / \ / \ / \ / \ / \ /
//     keel   T---o---o---o---o---o---o---o---T

pub const spot_count = 26
pub const gap_count = 51
pub const last_column = 16

// Spots are numbered from west to east, a row at a time.
pub type Spot = Int where 0 <= it < spot_count
pub type Gap = Int where 0 <= it < gap_count
pub type Row = rail | deck | keel
pub type Side = west | east

// Where the footpath meets the gorge, on each bank.
pub const west_landing: Spot = 9
pub const east_landing: Spot = 16

pub const tree_spots: List<Spot> = [0, 8, west_landing, east_landing, 17, 25]

pub fn row_of(spot: Spot) -> Row {
  if spot < west_landing { :rail } else if spot <= east_landing { :deck } else { :keel }
}

// Columns are half a gap apart, since the deck's spots fall between those of the other rows.
pub fn column_of(spot: Spot) -> Int {
  match row_of(spot) {
    :rail => spot * 2
    :deck => (spot - west_landing) * 2 + 1
    :keel => (spot - east_landing - 1) * 2
  }
}

pub fn Side.opposite(self) -> Side {
  if self == :west { :east } else { :west }
}

pub data Ends { west: Spot, east: Spot }

pub fn Ends.on(self, side: Side) -> Spot {
  if side == :west { @west } else { @east }
}

pub fn Ends.has(self, spot: Spot) -> Bool { @west == spot or @east == spot }

pub fn Ends.has_row(self, row: Row) -> Bool { row_of(@west) == row or row_of(@east) == row }

pub fn Ends.is_along(self, row: Row) -> Bool { row_of(@west) == row and row_of(@east) == row }

pub fn Ends.meets(self, other: Ends) -> Bool {
  claim result
    == (@west == other.west or @west == other.east or @east == other.west or @east == other.east)

  @has(other.west) or @has(other.east)
}

pub fn ends_of(gap: Gap) -> Ends { all_ends[gap] }

// Whether this gap is part of the way that people will walk.
pub fn is_deck(gap: Gap) -> Bool { ends_of(gap).is_along(:deck) }

pub fn gaps_where(is_wanted: fn(Gap) -> Bool) -> List<Gap> {
  var found = List<Gap>()
  for gap in 0..gap_count {
    if is_wanted(gap) { found.push(gap) }
  }

  found
}

// A triangle beside a tree has only two sides to grow, since the tree is its third.
pub data Triangle { corners: List<Spot>, sides: List<Gap> }

pub fn Triangle.touches(self, gap: Gap) -> Bool {
  claim result == (@corners.has(ends_of(gap).west) or @corners.has(ends_of(gap).east))

  @corners.any(spot => ends_of(gap).has(spot))
}

const all_ends: List<Ends> = find_ends()
pub const triangles: List<Triangle> = find_triangles()

fn is_just_west_of(west: Spot, east: Spot) -> Bool {
  rows_apart = (Int(row_of(west)) - Int(row_of(east))).abs()
  rows_apart <= 1 and column_of(east) - column_of(west) == 2 - rows_apart
}

fn find_ends() -> List<Ends> {
  var found = List<Ends>()
  for west in 0..spot_count {
    for east in 0..spot_count {
      is_all_tree = tree_spots.has(west) and tree_spots.has(east)
      if is_just_west_of(west, east) and not is_all_tree { found.push(Ends { west, east }) }
    }
  }

  found
}

// Each triangle has one level side, and a peak that's halfway along it in the next row.
fn find_triangles() -> List<Triangle> {
  var found = List<Triangle>()
  for level in all_ends {
    for peak in 0..spot_count {
      if is_just_west_of(level.west, peak) and is_just_west_of(peak, level.east) {
        corners: List<Spot> = [level.west, peak, level.east]
        sides = gaps_where(gap => corners.has(ends_of(gap).west) and corners.has(ends_of(gap).east))
        found.push(Triangle { corners, sides })
      }
    }
  }

  found
}
