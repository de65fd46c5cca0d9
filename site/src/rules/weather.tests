import ./places { d, h, keel, lower_brace, upper_brace }

test "the wind pulls at every root, and the flood at the keel and the lower braces too" {
  for gap in [h(4), upper_brace(7), d(4)] {
    expect Monsoon.all.map(monsoon => monsoon.force_on(gap)) == [10, 22, 40, 56]
  }

  for gap in [lower_brace(7), lower_brace(8), keel(4)] {
    expect Monsoon.all.map(monsoon => monsoon.force_on(gap)) == [10, 27, 50, 80]
  }
}

test "no gorge has spores in its first three years" (seed: Seed) {
  for year in 1..=3 { expect weather_in(seed, year).spores.is_empty() }
}

test "a wetter monsoon leaves spores in more of the gaps" {
  years = List.filled_by(1200, i => weather_in(4, 8 + i))
  percents = Monsoon.all.map(monsoon => {
    alike = years.filter(year => year.monsoon == monsoon)
    (F64(alike.sum(year => year.spores.size)) * 100.0 / F64(alike.size * lattice.gap_count)).round()
  })

  expect percents == [2.0, 3.0, 5.0, 6.0]
}
