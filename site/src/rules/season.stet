// What any one season may do to a bridge, and what it has to do. These are the rules that
// `after_season` is proved to keep, and none of this is built into the page. The numbers are
// written out, so that a change to one of the game's constants doesn't change them too.
import ./aging { Conditions, is_older, is_rotting, withstands, wood_due }
import ./lattice { Gap, Spot, gap_count, tree_spots }
import ./network { Network }
import ./root { Root, Tip }
import ./trails { Trail }

pub spec fn is_season(before: Network, conditions: Conditions, after: Network) -> Bool {
  keeps_the_living(before, conditions, after)
    and thickens_under_load(before, conditions, after)
    and rots_only_from_rot(before, conditions, after)
    and fuses_only_in_contact(before, after)
    and fuses_on_time(before, conditions, after)
    and settles_only_where_empty(before, conditions, after)
    and settles_singly(before, after)
    and touches_only_wood(after)
}

// A trail of joined roots leads here from a tree, and the season breaks none of them.
pub spec fn stays_fed(before: Network, conditions: Conditions, spot: Spot) -> Bool {
  any trail: Trail {
    trail.end() == spot and tree_spots.has(trail.start()) and every gap in trail.gaps {
      before.roots[gap]?.tip is some(:settled | :fused) and withstands(before, gap, conditions)
    }
  }
}

// A root lives on just when it withstands the season and stays fed, and then it's a season older.
pub spec fn keeps_the_living(before: Network, conditions: Conditions, after: Network) -> Bool {
  every gap in 0..gap_count {
    match (before.roots[gap], after.roots[gap]) {
      (none, later) => later is none
      (some(root), none) => not (withstands(before, gap, conditions)
        and stays_fed(before, conditions, root.base_spot(gap)))
      (some(root), some(later)) => withstands(before, gap, conditions)
        and stays_fed(before, conditions, root.base_spot(gap))
        and is_older(root, later, conditions.season)
        and is_next_tip(root.tip, later.tip)
    }
  }
}

// A twist's count goes up by one a season, and only the sixth makes a fusion. A young root takes
// three seasons to get across, and a joint never comes undone.
pub spec fn is_next_tip(before: Tip, after: Tip) -> Bool {
  match before {
    :reaching(crept) if crept + 1 < 3 => after is :reaching(further) and further == crept + 1
    :twisted(was) if after is :twisted(held) => held == was + 1 and held < 6
    :twisted(was) if after is :fused => was + 1 >= 6
    :reaching(_) | :touching | :twisted(_) => after is :touching | :settled
    :settled | :fused => after == before
  }
}

pub spec fn thickens_under_load(before: Network, conditions: Conditions, after: Network) -> Bool {
  every gap in 0..gap_count {
    if before.roots[gap] is some(root) and after.roots[gap] is some(later) {
      later.wood == wood_due(root, before.strength(gap), conditions.trodden.has(gap))
    }
  }
}

pub spec fn rots_only_from_rot(before: Network, conditions: Conditions, after: Network) -> Bool {
  every gap in 0..gap_count {
    if before.roots[gap] is some(root) and after.roots[gap] is some(later) {
      (later.rot > root.rot) == is_rotting(before, gap, conditions)
    }
  }
}

// A season counts only if there was living wood against the tip at its start and at its end.
pub spec fn fuses_only_in_contact(before: Network, after: Network) -> Bool {
  every gap in 0..gap_count {
    if before.roots[gap] is some(root)
        and root.tip is :twisted(_)
        and after.roots[gap]?.tip is some(:twisted(_) | :fused) {
      before.has_wood_at(root.tip_spot(gap)) and after.has_wood_at(root.tip_spot(gap))
    }
  }
}

// A twist goes on just when the wood against it stays fed, and a monsoon doesn't find it without
// bamboo.
pub spec fn fuses_on_time(before: Network, conditions: Conditions, after: Network) -> Bool {
  every gap in 0..gap_count {
    if before.roots[gap]?.tip is some(:twisted(_)) and after.roots[gap] is some(later) {
      (later.tip is :twisted(_) | :fused)
        == (stays_fed(before, conditions, later.tip_spot(gap))
          and (later.bamboo > 0 or conditions.season != :monsoon))
    }
  }
}

// Settling is no way round fusing: a tip settles only on a spot that would otherwise be empty.
pub spec fn settles_only_where_empty(
  before: Network,
  conditions: Conditions,
  after: Network,
) -> Bool {
  every gap in 0..gap_count {
    if just_settled_at(before, after, gap) is some(spot) { not stays_fed(before, conditions, spot) }
  }
}

// Nor do two tips join by settling on one spot together.
pub spec fn settles_singly(before: Network, after: Network) -> Bool {
  every gap in 0..gap_count {
    if just_settled_at(before, after, gap) is some(spot) {
      every earlier in 0..gap { just_settled_at(before, after, earlier) != some(spot) }
    }
  }
}

// Some tip does take an empty spot, so none is left lying loose against nothing.
pub spec fn touches_only_wood(bridge: Network) -> Bool {
  every gap in 0..gap_count {
    if bridge.roots[gap] is some(root) and root.tip is :touching | :twisted(_) {
      bridge.has_wood_at(root.tip_spot(gap))
    }
  }
}

spec fn just_settled_at(before: Network, after: Network, gap: Gap) -> Spot? {
  later = try after.roots[gap]
  if later.tip == :settled and before.roots[gap]?.tip != some(:settled) {
    later.tip_spot(gap)
  } else {
    none
  }
}
