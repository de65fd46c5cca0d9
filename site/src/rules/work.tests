import ./helpers { deck, grown, network_of, root_count }
import ./places { d, deck_places, h, upper_brace }

fn root_after(network: Network, task: Task, gap: Gap) -> Root? {
  after_job(network, Job { task, gap }).roots[gap]
}

test "a root sprouts only from living wood, and heads away from it" {
  expect root_after(Network(), :lead, d(1)) == Root { heading: :east }
  expect root_after(Network(), :lead, d(7)) == Root { heading: :west }
  expect root_after(Network(), :lead, d(2)) fails Refusal.out_of_reach
  reaching = network_of([grown(d(1), tip: :reaching(2))])
  expect root_after(reaching, :lead, d(2)) fails Refusal.out_of_reach
  expect root_after(reaching, :lead, d(1)) fails Refusal.taken
}

test "between two living spots, a root sprouts from the one that's closer to a tree" {
  network = network_of(
    deck(:fused) + [grown(h(1)), grown(h(2)), grown(upper_brace(5)), grown(upper_brace(13))]
  )
  expect root_after(network, :lead, h(3))?.heading == some(:east)
  expect root_after(network, :lead, upper_brace(2))?.heading == some(:east)
  expect root_after(network, :lead, h(8))?.heading == some(:west)
}

test "a twist leaves a root's rot, wood and bamboo as they were" {
  (gap, root) = grown(d(4), tip: :touching)
  worn = Root { ..root, rot: 2, bamboo: 3 }
  expect root_after(network_of(deck(:touching) + [(gap, worn)]), :twist, d(4))
    == Root { ..worn, tip: :twisted(0) }
}

test "only a loose tip can be twisted, and only once" {
  expect root_after(network_of(deck(:touching)), :twist, d(4))?.tip == some(:twisted(0))
  expect root_after(network_of(deck(:twisted(4))), :twist, d(4)) fails Refusal.nothing_to_twist
  expect root_after(network_of(deck(:reaching(1))), :twist, d(4)) fails Refusal.still_reaching
  expect root_after(Network(), :twist, d(4)) fails Refusal.no_root
}

test "a stone is laid on a joined root, and lifted again" {
  job = Job { task: :stone, gap: d(1) }
  laid = after_job(network_of(deck(:touching)), job)
  expect laid.roots[job.gap]?.has_stone == true
  expect root_after(laid, :stone, d(1))?.has_stone == false
  expect root_after(laid, :stone, d(4)) fails Refusal.not_joined
}

test "clearing rot costs more wood the longer it was left" {
  (gap, root) = grown(d(1), wood: 200)
  for (rot, wood) in [(1, 190), (3, 170)] {
    expect root_after(network_of([(gap, Root { ..root, rot })]), :clear, d(1))
      == Root { ..root, wood }
  }

  expect root_after(network_of([(gap, root)]), :clear, d(1)) fails Refusal.no_rot
}

test "bamboo is renewed unless it's new" {
  (gap, root) = grown(d(1))
  expect root_after(network_of([(gap, Root { ..root, bamboo: 0 })]), :bamboo, d(1)) == root
  expect root_after(network_of([(gap, root)]), :bamboo, d(1)) fails Refusal.fresh_bamboo
}

fn cut(network: Network, gap: Gap) -> Network { after_job(network, Job { task: :cut, gap }) }

test "a cut takes one root, young or old, with its stone, bamboo and rot" {
  (gap, root) = grown(d(1), wood: 320)
  unwanted = each(Root { heading: :east }, Root { ..root, rot: 3, has_stone: true })
  expect cut(network_of([(gap, unwanted), grown(h(1))]), d(1)) == network_of([grown(h(1))])
  expect cut(Network(), d(1)) fails Refusal.no_root
}

test "a root can't be cut while it's another's only way to a tree" {
  tip = each(root.Tip.reaching(0), :settled)
  expect cut(network_of([grown(d(1)), grown(d(2), tip: tip)]), d(1)) fails Refusal.feeds_others

  // A twist passes on no sap until it has fused.
  for gap in [d(1), d(2), d(3), d(6), d(7)] {
    expect cut(network_of(deck(:twisted(5))), gap) fails Refusal.feeds_others
  }
}

test "any one root of a joined deck can be cut, and then the rest only from the break outward" {
  for gap in deck_places {
    broken = cut(network_of(deck(:fused)), gap)
    expect root_count(broken) == 6
  }

  broken = cut(network_of(deck(:fused)), d(4))
  expect cut(broken, d(2)) fails Refusal.feeds_others
  expect root_count(cut(cut(broken, d(3)), d(2))) == 4
}

test "a tip that lay against a cut root stays as it is, and can't be twisted" {
  loose = grown(upper_brace(1), tip: :touching)
  bridge = cut(network_of([grown(h(1)), loose]), h(1))
  expect bridge == network_of([loose])
  expect root_after(bridge, :twist, upper_brace(1)) fails Refusal.nothing_to_meet
}

test "leading a root takes two days, and every other job takes one" {
  expect Task.all.map(task => (task, task.days))
    == [(Task.lead, 2), (:twist, 1), (:stone, 1), (:bamboo, 1), (:clear, 1), (:cut, 1)]
}
