import ./helpers { deck, grown, network_of }
import ./places { d, h, upper_brace }
import ./weather { Weather }

fn calm(network: Network, seasons: Int, season: Season = :spring) -> Network {
  var later = network
  for _ in 0..seasons {
    later = after_season(later, Conditions { season, weather: Weather { monsoon: :gentle } })
  }

  later
}

fn tip_at(network: Network, gap: Gap) -> Tip? { network.roots[gap]?.tip }

test "a root takes three seasons to cross its gap" {
  network = network_of([grown(d(1), tip: :reaching(0))])
  expect tip_at(calm(network, 2), d(1)) == some(:reaching(2))
  expect tip_at(calm(network, 3), d(1)) == some(:settled)
}

test "roots that only touch never fuse" {
  expect tip_at(calm(network_of(deck(:reaching(0))), 40), d(4)) == some(:touching)
}

test "twisted roots fuse in the sixth season, and not before" {
  network = network_of(deck(:twisted(0)))
  expect tip_at(calm(network, 5), d(4)) == some(:twisted(5))
  expect tip_at(calm(network, 6), d(4)) == some(:fused)
}

test "of two tips that get to an empty spot together, one settles and the other touches it" {
  network =
    calm(network_of([grown(h(1), tip: :reaching(2)), grown(upper_brace(1), tip: :reaching(2))]), 1)
  expect tip_at(network, h(1)) == some(:settled)
  expect tip_at(network, upper_brace(1)) == some(:touching)
}

test "a monsoon works a twist loose if its bamboo has gone" {
  (gap, root) = grown(upper_brace(1), tip: :twisted(5))
  network = network_of([grown(h(1)), (gap, Root { ..root, bamboo: 0 })])
  expect tip_at(calm(network, 1, season: :monsoon), upper_brace(1)) == some(:touching)
  expect tip_at(calm(network, 1, season: :autumn), upper_brace(1)) == some(:fused)
}

test "a twist doesn't fuse to wood that dies in its last season" {
  (gap, root) = grown(h(1), wood: 1)
  network = network_of([(gap, Root { ..root, bamboo: 0 }), grown(upper_brace(1), tip: :twisted(5))])
  later = calm(network, 1, season: :monsoon)
  expect tip_at(later, h(1)) is none
  expect tip_at(later, upper_brace(1)) == some(:settled)
}
