import ./helpers { deck, grown, network_of }
import ./places { d, deck_places, upper_brace }
import ./root { Root }

test "nobody crosses until the middle has fused, however thick the roots are" {
  for tip in [root.Tip.reaching(2), :touching, :twisted(5)] {
    expect Crossing.find(network_of(deck(tip, wood: 320)), :child) is none
    expect judge(network_of(deck(tip, wood: 320))) is none
  }
}

test "a party crosses a bridge that bears just its load, and not one that bears less" {
  expect Crossing.find(network_of(deck(:fused, wood: 70)), :basket) is not none
  expect Crossing.find(network_of(deck(:fused, wood: 69)), :basket) is none
}

test "a stone and rot each take from what a root can carry" {
  (gap, root) = grown(d(2), wood: 80)
  with_stone = network_of(deck(:fused, wood: 100) + [(gap, Root { ..root, has_stone: true })])
  expect judge(with_stone)?.load == 70
  with_rot = network_of(deck(:fused, wood: 100) + [(gap, Root { ..root, rot: 1 })])
  expect judge(with_rot)?.load == 60
}

test "a bridge whose root can't bear its own stone is joined, but bears nothing" {
  (gap, root) = grown(d(2), wood: 4)
  expect judge(network_of(deck(:fused) + [(gap, Root { ..root, has_stone: true })]))?.load == 0
}

test "a child takes the short way, and a basket goes round the thin root" {
  detour = [
    grown(d(4), tip: :fused, wood: 30),
    grown(upper_brace(7), wood: 90),
    grown(upper_brace(8), heading: :west, tip: :fused, wood: 90),
  ]
  bridge = network_of(deck(:fused, wood: 100) + detour)
  expect Crossing.find(bridge, :child)?.trail.gaps == deck_places
  expect Crossing.find(bridge, :basket)?.trail.gaps
    == some([d(1), d(2), d(3), upper_brace(7), upper_brace(8), d(5), d(6), d(7)])
  expect judge(bridge)?.load == 100
}

test "the bridge's verdict agrees with who can cross it" (placed: [(Gap, Root)], wood: root.Wood) {
  bridge = network_of(deck(:fused, wood: wood) + placed)
  for party in Party.all {
    expect (Crossing.find(bridge, party) is not none)
      == ((judge(bridge)?.load else 0) >= party.load)
  }
}
