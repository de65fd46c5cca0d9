import ./helpers { grown, network_of }
import ./places { d, lower_brace, upper_brace }
import ./weather { Monsoon }

fn in_season(season: Season, monsoon: Monsoon = :gentle, spores: [Gap] = []) -> Conditions {
  Conditions { season, weather: Weather { monsoon, spores } }
}

fn alone(root: Root, conditions: Conditions, gap: Gap = d(1)) -> Root? {
  aged(network_of([(gap, root)]), gap, conditions)
}

fn wood_after_spring(wood: root.Wood, has_stone: Bool = false, is_trodden: Bool = false) -> Int? {
  trodden: List<Gap> = if is_trodden { [d(1)] } else { [] }
  root = Root { heading: :east, tip: :settled, wood, has_stone }
  alone(root, Conditions { ..in_season(:spring), trodden })?.wood
}

test "an idle root stays slender, and one with a modest load goes on thickening" {
  expect wood_after_spring(30) == 32
  expect wood_after_spring(49) == 50
  expect wood_after_spring(90) == 90
  expect wood_after_spring(90, has_stone: true) == 93
  expect wood_after_spring(90, is_trodden: true) == 93
  expect wood_after_spring(90, has_stone: true, is_trodden: true) == 94
  expect wood_after_spring(319, has_stone: true) == 320
}

test "a stone that's more than half of what a root bears stops its growth" {
  expect wood_after_spring(19, has_stone: true) == 19
  expect wood_after_spring(20, has_stone: true) == 23
}

test "a monsoon snaps a root that can't hold its force, even with its bamboo" {
  root = Root { heading: :east, tip: :settled, wood: 30, bamboo: 2 }
  expect alone(root, in_season(:monsoon, :heavy))?.bamboo == 1
  expect alone(Root { ..root, wood: 29 }, in_season(:monsoon, :heavy)) is none
  expect alone(Root { ..root, bamboo: 1 }, in_season(:monsoon, :heavy)) is none
  expect alone(root, in_season(:autumn, :fierce)) is not none
}

test "the flood reaches only the roots below the deck" {
  root = Root { heading: :east, tip: :settled, wood: 49, bamboo: 0 }
  expect alone(root, in_season(:monsoon, :heavy), gap: upper_brace(1)) is not none
  expect alone(root, in_season(:monsoon, :heavy), gap: lower_brace(1)) is none
}

test "rot starts in autumn, worsens each year, stops growth, and at last eats through" {
  root = Root { heading: :east, tip: :settled, wood: 30 }
  expect alone(root, in_season(:autumn))?.rot == 0
  expect alone(root, in_season(:spring, spores: [d(1)]))?.rot == 0
  expect alone(root, in_season(:autumn, spores: [d(1)]))?.rot == 1
  expect alone(Root { ..root, rot: 1 }, in_season(:autumn)) == Root { ..root, rot: 2, bamboo: 11 }
  expect alone(Root { ..root, rot: 3 }, in_season(:autumn)) is none
}

test "rot spreads to the next root once it's in its second year" {
  for (rot, spread) in [(1, 0), (2, 1)] {
    (gap, root) = grown(d(1))
    network = network_of([(gap, Root { ..root, rot }), grown(d(2)), grown(d(3))])
    expect aged(network, d(2), in_season(:autumn))?.rot == spread
    expect aged(network, d(3), in_season(:autumn))?.rot == 0
  }
}
