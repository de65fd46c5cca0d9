// The weather follows from a gorge's seed, so it can be foretold, and a game can be replayed.
import random
import ./lattice { Gap, ends_of, gaps_where }

pub type Seed = u32

pub table Season | title: Str {
  spring         | "Spring"
  monsoon        | "Monsoon"
  autumn         | "Autumn"
  winter         | "Winter"
}

// The wind pulls at every root, and the flood at those below the deck as well.
pub table Monsoon | wind: Int | flood: Int | rot_percent: Int {
  gentle          | 10        | 0          | 2
  steady          | 22        | 5          | 3
  heavy           | 40        | 10         | 5
  fierce          | 56        | 24         | 6
}

pub fn Monsoon.force_on(self, gap: Gap) -> Int {
  if ends_of(gap).has_row(:keel) { @wind + @flood } else { @wind }
}

// A year's weather. Rot takes hold in the autumn, in the gaps where the monsoon left spores.
pub data Weather { monsoon: Monsoon, spores: List<Gap> = [] }

// The first years are the same in every gorge, so that there's time to learn.
const first_monsoons: List<Monsoon> = [:gentle, :steady, :gentle, :steady, :gentle, :steady, :heavy]
const years_without_rot = 3

// After those, each run of six years has all of these in some order, so no gorge is much luckier
// than another.
const monsoon_cycle: List<Monsoon> = [:gentle, :steady, :steady, :heavy, :heavy, :fierce]

pub fn monsoon_in(seed: Seed, year: Int) -> Monsoon {
  require year >= 1
  claim terminates
  claim never panics

  if year <= first_monsoons.size { return first_monsoons[year - 1] }
  since = year - first_monsoons.size - 1
  var cycle = copy monsoon_cycle, rng = random.stream(seed, since / monsoon_cycle.size * 2)
  rng.shuffle(edit cycle)
  cycle[since % cycle.size]
}

pub fn weather_in(seed: Seed, year: Int) -> Weather {
  // The last is far more years than a save could list.
  require 1 <= year <= Size.largest()
  claim terminates
  claim never panics

  monsoon = monsoon_in(seed, year)
  if year <= years_without_rot { return Weather { monsoon } }
  var rng = random.stream(seed, year * 2 + 1)
  Weather { monsoon, spores: gaps_where(_ => rng.below(100) < monsoon.rot_percent) }
}

test "after the first seven years, one monsoon in six is fierce" (seed: Seed) {
  for first in [8, 14, 602] {
    expect List.filled_by(6, i => monsoon_in(seed, first + i)).count(it => it == :fierce) == 1
  }
}
