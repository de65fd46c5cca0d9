import ./helpers { deck, grown, network_of }
import ./places { between }
import ./weather { Weather }

fn calm(network: Network, seasons: Int, season: Season = :spring) -> Network {
  var later = network
  for _ in 0..seasons {
    later = after_season(later, Conditions { season, weather: Weather { monsoon: :gentle } })
  }

  later
}

fn tip_between(network: Network, a: lattice.Spot, b: lattice.Spot) -> Tip? {
  network.roots[between(a, b)]?.tip
}

test "a root takes three seasons to cross its gap" {
  network = network_of([grown(9, 10, tip: :reaching(0))])
  expect tip_between(calm(network, 2), 9, 10) == some(:reaching(2))
  expect tip_between(calm(network, 3), 9, 10) == some(:settled)
}

test "roots that only touch never fuse" {
  expect tip_between(calm(network_of(deck(:reaching(0))), 40), 12, 13) == some(:touching)
}

test "twisted roots fuse in the sixth season, and not before" {
  network = network_of(deck(:twisted(0)))
  expect tip_between(calm(network, 5), 12, 13) == some(:twisted(5))
  expect tip_between(calm(network, 6), 12, 13) == some(:fused)
}

test "of two tips that get to an empty spot together, one settles and the other touches it" {
  network = calm(network_of([grown(0, 1, tip: :reaching(2)), grown(9, 1, tip: :reaching(2))]), 1)
  expect tip_between(network, 0, 1) == some(:settled)
  expect tip_between(network, 9, 1) == some(:touching)
}

test "a monsoon works a twist loose if its bamboo has gone" {
  (gap, root) = grown(9, 1, tip: :twisted(5))
  network = network_of([grown(0, 1), (gap, Root { ..root, bamboo: 0 })])
  expect tip_between(calm(network, 1, season: :monsoon), 9, 1) == some(:touching)
  expect tip_between(calm(network, 1, season: :autumn), 9, 1) == some(:fused)
}

test "a twist doesn't fuse to wood that dies in its last season" {
  (gap, root) = grown(0, 1, wood: 1)
  network = network_of([(gap, Root { ..root, bamboo: 0 }), grown(9, 1, tip: :twisted(5))])
  later = calm(network, 1, season: :monsoon)
  expect tip_between(later, 0, 1) is none
  expect tip_between(later, 9, 1) == some(:settled)
}
