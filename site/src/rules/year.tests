import ./helpers { deck, grown, network_of }
import ./places { d, h }
import ./root { Root }

test "a year tells the root that snapped from those that withered with it" {
  (gap, root) = grown(d(1), wood: 10)
  bridge = network_of(deck(:twisted(0)) + [(gap, Root { ..root, bamboo: 0 })])
  year = Year.of(bridge, Weather { monsoon: :steady, spores: [d(7)] })
  expect year.events_at(gap) == [Event.snapped]
  expect year.count(:withered) == 3
  expect year.events_at(d(7)) == [Event.began_to_rot]
}

test "footsteps thicken the path that's walked, and no other root" {
  year = Year.of(network_of(deck(:fused) + [grown(h(1))]), Weather { monsoon: :gentle })
  expect year.bridge_at_end().roots[d(4)]?.wood == 62
  expect year.bridge_at_end().roots[h(1)]?.wood == 50
}

test "a year counts four seasons of a twist, in any monsoon and however many spores there are" {
  spore_count = each(0, 6, gap_count)
  spores = lattice.gaps_where(gap => gap < spore_count)
  weather = Weather { monsoon: each(:gentle, :fierce), spores }
  year = Year.of(network_of(deck(:twisted(0))), weather)
  expect year.bridge_at_end().roots[d(4)]?.tip == some(:twisted(4))
}
