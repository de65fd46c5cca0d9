// The search for a way through the lattice. It's how sap finds a root, and how a villager finds
// the far bank.
import ./lattice { Gap, Spot, ends_of, gap_count, spot_count }

// A Trail is never broken: each of its gaps leads from one of its spots to the next.
pub type Trail { pub readonly spots: List<Spot>, pub readonly gaps: List<Gap> }
  claim @spots.size == @gaps.size + 1
  claim every i in 0..@gaps.size { links(@gaps[i], @spots[i], @spots[i + 1]) }

pub spec fn links(gap: Gap, from: Spot, to: Spot) -> Bool {
  ends = ends_of(gap)
  (ends.west == from and ends.east == to) or (ends.east == from and ends.west == to)
}

pub fn Trail.start(self) -> Spot { @spots[0] }

pub fn Trail.end(self) -> Spot { @spots[@gaps.size] }

fn Trail.extended(self, gap: Gap, to: Spot) -> Trail {
  proved require links(gap, @end(), to)

  Trail { spots: @spots + [to], gaps: @gaps + [gap] }
}

// Whether the trail sets out from one of `starts`, and uses only gaps that are open.
pub spec fn is_allowed(trail: Trail, starts: [Spot], open: [Bool]) -> Bool {
  starts.has(trail.start()) and every gap in trail.gaps { open[gap] }
}

// Every trail that has been found is allowed, and ends at the spot that it's listed under.
spec fn is_sound(found: [Trail?], starts: [Spot], open: [Bool]) -> Bool {
  found.size == spot_count and every spot in 0..spot_count {
    if found[spot] is some(trail) { trail.end() == spot and is_allowed(trail, starts, open) }
  }
}

// This gap leads nowhere new.
spec fn is_explored(found: [Trail?], open: [Bool], gap: Gap) -> Bool {
  if open[gap] {
    (found[ends_of(gap).west] is none) == (found[ends_of(gap).east] is none)
  }
}

// Finds a trail to each spot that can be reached. It goes out a step at a time, so each trail is
// as short as it can be.
pub fn explore(starts: [Spot], open: [Bool]) -> List<Trail?> {
  require open.size == gap_count
  claim terminates
  claim is_sound(result, starts, open)

  // No spot that can be reached is missed, nor is any spot on the way to it.
  claim every trail: Trail {
    if is_allowed(trail, starts, open) {
      every spot in trail.spots { result[spot] is not none }
    }
  }

  claim every gap in 0..gap_count { is_explored(result, open, gap) }

  var found = List.filled_by(spot_count, spot => first_step(starts, spot))
  loop {
    // Each round keeps the trails sound, and the last shows that no open gap leads anywhere new.
    invariant is_sound(found, starts, open)
    decreases found.count(trail => trail is none)

    found = one_step_further(found, starts, open) else break
  }

  prove every trail: Trail {
    if is_allowed(trail, starts, open) {
      every spot in trail.spots { found[spot] is not none }
    }
  } by {
    reaches_all_of(trail, found, open)
  }

  found
}

fn first_step(starts: [Spot], spot: Spot) -> Trail? {
  if starts.has(spot) { Trail { spots: [spot], gaps: [] } } else { none }
}

// Returns none if there's nowhere further to go.
fn one_step_further(found: [Trail?], starts: [Spot], open: [Bool]) -> List<Trail?>? {
  proved require open.size == gap_count and is_sound(found, starts, open)
  claim if result is some(further) {
    is_sound(further, starts, open)
      and every spot in 0..spot_count { found[spot] is none or further[spot] is not none }
  }

  claim if result is some(further) {
    further.count(trail => trail is none) < found.count(trail => trail is none)
  }

  claim if result is none {
    every gap in 0..gap_count { is_explored(found, open, gap) }
  }

  var further: List<Trail?> = found, is_further = false
  for gap in 0..gap_count {
    if not open[gap] { continue }
    ends = ends_of(gap)
    (from, to) = if found[ends.west] is none {
      (ends.east, ends.west)
    } else {
      (ends.west, ends.east)
    }

    if found[from] is some(trail) and found[to] is none {
      further[to] = trail.extended(gap, to)
      is_further = true
    }
  }

  if is_further { further } else { none }
}

proof fn reaches_all_of(trail: Trail, found: [Trail?], open: [Bool]) {
  require found.size == spot_count and open.size == gap_count
  require every gap in 0..gap_count { is_explored(found, open, gap) }
  require found[trail.start()] is not none and every gap in trail.gaps { open[gap] }
  claim every i in 0..trail.spots.size { found[trail.spots[i]] is not none }
}
