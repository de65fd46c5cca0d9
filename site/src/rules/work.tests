import ./helpers { deck, grown, network_of, root_count }
import ./places { between }

fn root_after(network: Network, task: Task, a: lattice.Spot, b: lattice.Spot) -> Root? {
  after_job(network, Job { task, gap: between(a, b) }).roots[between(a, b)]
}

test "a root sprouts only from living wood, and heads away from it" {
  expect root_after(Network(), :lead, 9, 10) == Root { heading: :east }
  expect root_after(Network(), :lead, 15, 16) == Root { heading: :west }
  expect root_after(Network(), :lead, 10, 11) fails Refusal.out_of_reach
  reaching = network_of([grown(9, 10, tip: :reaching(2))])
  expect root_after(reaching, :lead, 10, 11) fails Refusal.out_of_reach
  expect root_after(reaching, :lead, 9, 10) fails Refusal.taken
}

test "between two living spots, a root sprouts from the one that's closer to a tree" {
  network = network_of(deck(:fused) + [grown(0, 1), grown(1, 2), grown(11, 3), grown(15, 7)])
  expect root_after(network, :lead, 2, 3)?.heading == some(:east)
  expect root_after(network, :lead, 1, 10)?.heading == some(:east)
  expect root_after(network, :lead, 7, 8)?.heading == some(:west)
}

test "a twist leaves a root's rot, wood and bamboo as they were" {
  (gap, root) = grown(12, 13, tip: :touching)
  worn = Root { ..root, rot: 2, bamboo: 3 }
  expect root_after(network_of(deck(:touching) + [(gap, worn)]), :twist, 12, 13)
    == Root { ..worn, tip: :twisted(0) }
}

test "only a loose tip can be twisted, and only once" {
  expect root_after(network_of(deck(:touching)), :twist, 12, 13)?.tip == some(:twisted(0))
  expect root_after(network_of(deck(:twisted(4))), :twist, 12, 13) fails Refusal.nothing_to_twist
  expect root_after(network_of(deck(:reaching(1))), :twist, 12, 13) fails Refusal.still_reaching
  expect root_after(Network(), :twist, 12, 13) fails Refusal.no_root
}

test "a stone is laid on a joined root, and lifted again" {
  job = Job { task: :stone, gap: between(9, 10) }
  laid = after_job(network_of(deck(:touching)), job)
  expect laid.roots[job.gap]?.has_stone == true
  expect root_after(laid, :stone, 9, 10)?.has_stone == false
  expect root_after(laid, :stone, 12, 13) fails Refusal.not_joined
}

test "clearing rot costs more wood the longer it was left" {
  (gap, root) = grown(9, 10, wood: 200)
  for (rot, wood) in [(1, 190), (3, 170)] {
    expect root_after(network_of([(gap, Root { ..root, rot })]), :clear, 9, 10)
      == Root { ..root, wood }
  }

  expect root_after(network_of([(gap, root)]), :clear, 9, 10) fails Refusal.no_rot
}

test "bamboo is renewed unless it's new" {
  (gap, root) = grown(9, 10)
  expect root_after(network_of([(gap, Root { ..root, bamboo: 0 })]), :bamboo, 9, 10) == root
  expect root_after(network_of([(gap, root)]), :bamboo, 9, 10) fails Refusal.fresh_bamboo
}

fn cut(network: Network, a: lattice.Spot, b: lattice.Spot) -> Network {
  after_job(network, Job { task: :cut, gap: between(a, b) })
}

test "a cut takes one root, young or old, with its stone, bamboo and rot" {
  (gap, root) = grown(9, 10, wood: 320)
  unwanted = each(Root { heading: :east }, Root { ..root, rot: 3, has_stone: true })
  expect cut(network_of([(gap, unwanted), grown(0, 1)]), 9, 10) == network_of([grown(0, 1)])
  expect cut(Network(), 9, 10) fails Refusal.no_root
}

test "a root can't be cut while it's another's only way to a tree" {
  tip = each(root.Tip.reaching(0), :settled)
  expect cut(network_of([grown(9, 10), grown(10, 11, tip: tip)]), 9, 10) fails Refusal.feeds_others

  // A twist passes on no sap until it has fused.
  for west in [9, 10, 11, 14, 15] {
    expect cut(network_of(deck(:twisted(5))), west, west + 1) fails Refusal.feeds_others
  }
}

test "any one root of a joined deck can be cut, and then the rest only from the break outward" {
  for west in 9..16 {
    broken = cut(network_of(deck(:fused)), west, west + 1)
    expect root_count(broken) == 6
  }

  broken = cut(network_of(deck(:fused)), 12, 13)
  expect cut(broken, 10, 11) fails Refusal.feeds_others
  expect root_count(cut(cut(broken, 11, 12), 10, 11)) == 4
}

test "a tip that lay against a cut root stays as it is, and can't be twisted" {
  loose = grown(9, 1, tip: :touching)
  bridge = cut(network_of([grown(0, 1), loose]), 0, 1)
  expect bridge == network_of([loose])
  expect root_after(bridge, :twist, 9, 1) fails Refusal.nothing_to_meet
}

test "leading a root takes two days, and every other job takes one" {
  expect Task.all.map(task => (task, task.days))
    == [(Task.lead, 2), (:twist, 1), (:stone, 1), (:bamboo, 1), (:clear, 1), (:cut, 1)]
}
