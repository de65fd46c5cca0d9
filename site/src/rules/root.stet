// One length of root. Its wood and its loads are measured in kilograms.
import ./lattice { Gap, Side, Spot, ends_of }

pub const seasons_to_reach = 3
pub const seasons_to_fuse = 6
pub const bamboo_seasons = 12
pub const sprout_wood = 2
pub const thickest_wood = 320
pub const stone_weight = 10

// Each stage of rot takes a quarter of a root's strength, and there's no root left at this one.
pub const rotted_through = 4

pub type Wood = Int where 1 <= it <= thickest_wood
pub type Rot = Int where 0 <= it < rotted_through
pub type BambooSeasons = Int where 0 <= it <= bamboo_seasons

// What the growing end of a root is doing.
pub type Tip =
  | reaching(seasons: Int)  // It's creeping along its bamboo.
  | settled                 // It got to an empty spot, and other roots can sprout from it there.
  | touching                // It got to other wood, and lies loose against it.
  | twisted(seasons: Int)   // It has been held against that wood for this long.
  | fused                   // The two have grown into one.

pub data Root {
  heading: Side,
  tip: Tip = :reaching(0),
  wood: Wood = sprout_wood,
  rot: Rot = 0,
  bamboo: BambooSeasons = bamboo_seasons,
  has_stone: Bool = false,
}

// Where the root sprouted, if it's in this gap.
pub fn Root.base_spot(self, gap: Gap) -> Spot {
  claim result == if @heading == :east { ends_of(gap).west } else { ends_of(gap).east }

  ends_of(gap).on(@heading.opposite())
}

pub fn Root.tip_spot(self, gap: Gap) -> Spot {
  claim result == if @heading == :east { ends_of(gap).east } else { ends_of(gap).west }

  ends_of(gap).on(@heading)
}

// Whether living wood runs right through it. Only such a root passes on sap, or can be walked on.
pub fn Root.is_joined(self) -> Bool {
  claim result == (@tip == :settled or @tip == :fused)

  @tip is :settled | :fused
}

pub fn Root.sound_wood(self) -> Int { @wood * (rotted_through - @rot) / rotted_through }

pub fn Root.stone_load(self) -> Int {
  claim if @has_stone { result == 10 } else { result == 0 }

  if @has_stone { stone_weight } else { 0 }
}

expect Root { heading: :east, wood: 100 }.sound_wood() == 100
expect Root { heading: :east, wood: 100, rot: 3 }.sound_wood() == 25
