// The whole bridge, partway through a season.
import browser
import ../rules/lattice { Triangle, gap_count, is_deck, triangles }
import ../rules/network { Network }
import ./brush { Pen }
import ./geometry { Curve, at, ease, scatter }
import ./layout
import ./roots { Look }

pub fn paint_span(pen: Pen, before: Network, after: Network, share: F64) {
  for i, triangle in triangles {
    (was_closed, is_closed) = (before.is_closed(triangle), after.is_closed(triangle))
    opacity = (if was_closed { 1.0 - share } else { 0.0 }) + (if is_closed { share } else { 0.0 })
    if opacity > 0.0 { paint_weave(pen, triangle, i, opacity) }
  }

  var living = List<Look>()
  for gap in 0..gap_count {
    root = before.roots[gap] else continue
    match after.roots[gap] {
      some(later) => living.push(Look.between(gap, root, later, share))
      none => paint_falling(pen, Look.between(gap, root, root, 0.0), share)
    }
  }

  // The deck is painted last, so that it's in front.
  living.sort_by(look => is_deck(look.gap))
  for look in living { roots.paint_bamboo(pen, look) }
  for look in living { roots.paint_root(pen, look) }
  for look in living { roots.paint_tip(pen, look) }
  for look in living { roots.paint_greenery(pen, look) }
  for look in living { roots.paint_burdens(pen, look) }
}

// A closed triangle fills with a net of fine roots.
fn paint_weave(pen: Pen, triangle: Triangle, key: Int, opacity: F64) {
  corners = triangle.corners.map(spot => layout.spot_point(spot))
  for thread in 0..9 {
    corner = corners[thread % 3]
    from = corner.toward(corners[(thread + 1) % 3], scatter(key, thread, low: 0.25, high: 0.85))
    to = corner.toward(corners[(thread + 2) % 3], scatter(key, thread + 9, low: 0.25, high: 0.85))
    curve = Curve {
      from,
      bend: from.toward(to, 0.5) + at(scatter(key, thread + 20, low: -9.0, high: 9.0), 9.0),
      to,
    }

    brush.line(
      pen,
      curve.points(steps: 6),
      "rgb(98 70 42 / {opacity * 0.8})",
      scatter(key, thread + 30, low: 0.7, high: 2.0),
    )
  }
}

// A root that's lost hangs on for a moment, and then turns gray and tumbles into the river.
fn paint_falling(pen: Pen, look: Look, share: F64) {
  fall = max(share - 0.35, 0.0) / 0.65
  middle = look.curve.point(0.5)
  falling = Look { ..look, is_dead: fall > 0.0 }
  pen.save()
  pen.global_alpha = 1.0 - ease(fall * 3.0 - 2.0)
  pen.translate(middle.x, middle.y + fall * fall * 230.0)
  pen.rotate(fall * scatter(look.gap, 40, low: -1.4, high: 1.4))
  pen.translate(-middle.x, -middle.y)
  roots.paint_bamboo(pen, falling)
  roots.paint_root(pen, falling)
  pen.restore()
}
