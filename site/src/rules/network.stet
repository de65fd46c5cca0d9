// The living roots. A root lives only while living wood joins it to a tree, and a Network can't
// hold one that isn't joined.
import ./lattice { Gap, Spot, gap_count, spot_count, tree_spots, triangles }
import ./root { Root }
import ./trails { Trail }

// Each closed triangle adds this much to the strength of every joined root that it touches.
pub const brace_percent = 20

pub type Network { pub readonly roots: List<Root?>, lifelines: List<Trail?> }
  claim @roots.size == gap_count and @lifelines.size == spot_count
  // A lifeline runs from a tree to its spot, through joined roots of this network.
  claim every spot in 0..spot_count {
    if @lifelines[spot] is some(trail) { trail.end() == spot and carries_sap(trail, @roots) }
  }
  // Every spot that could have a lifeline has one.
  claim every trail: Trail {
    if carries_sap(trail, @roots) {
      every spot in trail.spots { @lifelines[spot] is not none }
    }
  }
  // Every root sprouts from a spot that has one.
  claim every gap in 0..gap_count {
    if @roots[gap] is some(root) { @lifelines[root.base_spot(gap)] is not none }
  }
  // A joined root passes the sap on to its tip.
  claim every gap in 0..gap_count {
    if @roots[gap] is some(root) and root.is_joined() { @lifelines[root.tip_spot(gap)] is not none }
  }

pub spec fn carries_sap(trail: Trail, roots: [Root?]) -> Bool {
  tree_spots.has(trail.start())
    and every gap in trail.gaps { roots[gap] is some(root) and root.tip is :settled | :fused }
}

pub fn Network.new() -> Network { Network.of(List.filled(gap_count, none)) }

// Keeps those of these roots that are joined to a tree, and lets the rest die.
pub fn Network.of(roots: [Root?]) -> Network {
  require roots.size == gap_count
  claim every gap in 0..gap_count { result.roots[gap] is none or result.roots[gap] == roots[gap] }

  // No root dies while it's joined.
  claim every gap in 0..gap_count {
    if roots[gap] is some(root) and result.has_wood_at(root.base_spot(gap)) {
      result.roots[gap] == root
    }
  }

  claim every trail: Trail {
    if carries_sap(trail, roots) { result.has_wood_at(trail.end()) }
  }

  lifelines = trails.explore(tree_spots, roots.map(found => is_joined(found)))
  living = List.filled_by(gap_count, gap => if_fed(roots[gap], gap, lifelines))
  Network { roots: living, lifelines }
}

fn is_joined(found: Root?) -> Bool { found is some(root) and root.is_joined() }

fn if_fed(found: Root?, gap: Gap, lifelines: [Trail?]) -> Root? {
  root = try found
  if lifelines[root.base_spot(gap)] is none { none } else { root }
}

// Whether there's living wood at this spot, not counting tips that have yet to join it.
pub fn Network.has_wood_at(self, spot: Spot) -> Bool {
  claim result == any trail: Trail { trail.end() == spot and carries_sap(trail, @roots) }

  @lifelines[spot] is not none
}

// Whether there's living wood at the tip of the root in this gap. A tip that was loose or twisted
// has none once the root that it lay against has been cut.
pub fn Network.has_wood_at_tip(self, gap: Gap) -> Bool {
  @roots[gap] is some(root) and @has_wood_at(root.tip_spot(gap))
}

pub fn Network.steps_from_tree(self, spot: Spot) -> Int? { @lifelines[spot]?.gaps.size }

// Whether any other root would die, were the one in this gap gone.
pub fn Network.feeds_others(self, gap: Gap) -> Bool {
  claim result == not others_stay_fed(self, gap)
  claim terminates
  claim never panics

  var rest = copy @roots
  rest[gap] = none
  prove every trail: Trail {
    carries_sap(trail, rest) == (carries_sap(trail, @roots) and not trail.gaps.has(gap))
  }

  Network.of(rest).roots != rest
}

// Living wood joins every other root to a tree, by some way that doesn't go through this gap.
pub spec fn others_stay_fed(network: Network, gap: Gap) -> Bool {
  every other in 0..gap_count {
    if other != gap and network.roots[other] is some(root) {
      any trail: Trail {
        trail.end() == root.base_spot(other)
          and carries_sap(trail, network.roots)
          and not trail.gaps.has(gap)
      }
    }
  }
}

pub fn Network.is_closed(self, triangle: lattice.Triangle) -> Bool {
  triangle.sides.all(side => is_joined(@roots[side]))
}

pub fn Network.brace_count(self, gap: Gap) -> Int {
  claim result == triangles.count(triangle => braces(triangle, gap, @roots))

  if not is_joined(@roots[gap]) { return 0 }
  triangles.count(triangle => triangle.touches(gap) and @is_closed(triangle))
}

// A triangle braces a joined root that it touches, once all of its own sides are joined.
spec fn braces(triangle: lattice.Triangle, gap: Gap, roots: [Root?]) -> Bool {
  require roots.size == gap_count

  roots[gap]?.tip is some(:settled | :fused)
    and triangle.touches(gap)
    and every side in triangle.sides { roots[side]?.tip is some(:settled | :fused) }
}

// The weight that the root in this gap bears.
pub fn Network.strength(self, gap: Gap) -> Int {
  // That's its wood, less a quarter for each year of rot, plus a fifth for each triangle.
  claim match @roots[gap] {
    some(root) => result == root.wood * (4 - root.rot) / 4 * (5 + @brace_count(gap)) / 5
    none => result == 0
  }

  root = @roots[gap] else return 0
  root.sound_wood() * (100 + brace_percent * @brace_count(gap)) / 100
}

// Every root that's joined in `before` is joined in `after` too.
pub spec fn keeps_joints(before: [Root?], after: [Root?]) -> Bool {
  every gap in 0..gap_count {
    if is_joined(before[gap]) { is_joined(after[gap]) }
  }
}

// Wood lives on for as long as no joint is lost.
pub proof fn keeps_wood(before: Network, after: Network) {
  require keeps_joints(before.roots, after.roots)
  claim every spot in 0..spot_count {
    if before.has_wood_at(spot) { after.has_wood_at(spot) }
  }
}

pub proof fn loses_nothing(before: Network, roots: [Root?]) {
  require roots.size == gap_count and keeps_joints(before.roots, roots)
  claim every spot in 0..spot_count {
    if before.has_wood_at(spot) {
      any trail: Trail { trail.end() == spot and carries_sap(trail, roots) }
    }
  }
}
