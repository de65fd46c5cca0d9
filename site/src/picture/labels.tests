import ../outlook
import ../rules/games
import ../rules/helpers { deck, grown, network_of }
import ../rules/places { deck_places, h, upper_brace }
import ../rules/weather { Seed }
import ./camera { Camera }

// This goes by points along the two patches, so as not to share a mistake with `overlaps`.
fn are_apart(a: Patch, b: Patch) -> Bool {
  spine_of(a).all(from => spine_of(b).all(to => (to - from).length() >= a.radius + b.radius))
}

fn spine_of(patch: Patch) -> List<Point> {
  geometry.sample(4, t => patch.center + at(patch.arm * (t * 2.0 - 1.0), 0.0))
}

fn expect_room(bridge: Network, tags: [Tag]) {
  twists = gaps_where(gap => {
    bridge.roots[gap] is some(root)
      and root.tip is :twisted(_)
      and bridge.has_wood_at(root.tip_spot(gap))
  })

  for width in [390.0, 1280.0] {
    camera = Camera.fitting(width, 800.0)
    sizes = Sizes.of(camera)
    patches = place(bridge, tags, sizes).map(label => label.patch)
    expect patches.size == tags.size + twists.size
    markers = gaps_where(_ => true)
      .map(gap => Patch { center: gap_middle(gap), radius: marks.reach(sizes) })
    for i, patch in patches {
      expect (markers + patches[..i]).all(other => are_apart(patch, other))

      // It's in the window, and between the panels.
      expect patch.center.x.abs() + patch.arm + patch.radius <= camera.bottom_right().x
      expect -200.0 < patch.center.y < 180.0
    }
  }
}

test "in any game, each label is in view and clear of every mark, marker and other label" (
  seed: Seed,
  years: games.YearsPlayed,
  picks: [u8; 6],
) {
  set_time_limit(120s)
  game = games.wanderings(seed, years, picks)[5]
  expect_room(game.bridge, outlook.tags_for(game))
}

test "there's room even when every brace is twisted, and the way across zigzags" {
  var roots = deck(:fused)
  for gap in gaps_where(gap => not deck_places.has(gap)) {
    is_brace = lattice.ends_of(gap).has_row(:deck)
    roots.push(grown(gap, tip: if is_brace { :twisted(0) } else { :fused }))
  }

  zigzag = List.filled_by(14, i => upper_brace(i + 1)).sorted()
  expect_room(network_of(roots), zigzag.map(gap => Tag { gap, load: 50, is_enough: true }))
}

test "a twist has no dial once the wood that it met has been cut" {
  (sizes, twisted) =
    (Sizes.of(Camera.fitting(1280.0, 800.0)), grown(upper_brace(1), tip: :twisted(4)))
  expect place(network_of([twisted, grown(h(1))]), [], sizes).map(it => it.face) == [Face.dial(4)]
  expect place(network_of([twisted]), [], sizes).is_empty()
}
