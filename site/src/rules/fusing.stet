// What a season does to the tips of the roots. Roots fuse only after they've stayed in contact for
// `seasons_to_fuse` seasons in a row.
import ./aging { Conditions }
import ./lattice { Gap, gap_count, spot_count }
import ./network { Network, keeps_wood, loses_nothing }
import ./root { Root, Tip, seasons_to_fuse, seasons_to_reach }
import ./weather { Season }

// The whole bridge a season later. Roots that snap or rot go first, and those that they cut off
// die with them, so a tip can't count a season against wood that has died in it.
pub fn after_season(network: Network, conditions: Conditions) -> Network {
  claim every gap in 0..gap_count {
    if result.roots[gap] is some(after) {
      network.roots[gap] is some(before) and is_earned(before.tip, after.tip)
    }
  }

  // A season counts only if there was living wood against the tip at its start and at its end.
  claim every gap in 0..gap_count {
    if result.roots[gap] is some(after) and network.roots[gap] is some(before) {
      if before.tip is :twisted(_) and after.tip is :twisted(_) | :fused {
        network.has_wood_at(after.tip_spot(gap)) and result.has_wood_at(after.tip_spot(gap))
      }
    }
  }

  survivors = Network.of(List.filled_by(gap_count, gap => aging.aged(network, gap, conditions)))
  proof keeps_wood(survivors, network)
  advance_tips(survivors, conditions.season)
}

// A twist's count goes up by one a season, and only a full count makes a fusion.
pub spec fn is_earned(before: Tip, after: Tip) -> Bool {
  match after {
    :twisted(held) => before is :twisted(was) and held == was + 1
    :fused => before is :fused or (before is :twisted(was) and was + 1 >= seasons_to_fuse)
    else => true
  }
}

fn advance_tips(network: Network, season: Season) -> Network {
  claim every spot in 0..spot_count {
    if network.has_wood_at(spot) { result.has_wood_at(spot) }
  }

  claim every gap in 0..gap_count {
    if result.roots[gap] is some(after) {
      network.roots[gap] is some(before)
        and after.heading == before.heading
        and is_earned(before.tip, after.tip)
        and if before.tip is :twisted(_) and after.tip is :twisted(_) | :fused {
          network.has_wood_at(before.tip_spot(gap))
        }
    }
  }

  // Settling is no way round fusing: a tip settles only on an empty spot, and only one does.
  claim every gap in 0..gap_count {
    if has_just_settled(network, result, gap) and network.roots[gap] is some(root) {
      not network.has_wood_at(root.tip_spot(gap)) and every earlier in 0..gap {
        if has_just_settled(network, result, earlier) and network.roots[earlier] is some(other) {
          other.tip_spot(earlier) != root.tip_spot(gap)
        }
      }
    }
  }

  roots = List.filled_by(gap_count, gap => advanced(network, gap, season))
  proof loses_nothing(network, roots)
  Network.of(roots)
}

spec fn has_just_settled(before: Network, after: Network, gap: Gap) -> Bool {
  before.roots[gap]?.tip != some(:settled) and after.roots[gap]?.tip == some(:settled)
}

fn advanced(network: Network, gap: Gap, season: Season) -> Root? {
  root = try network.roots[gap]
  Root { ..root, tip: next_tip(network, gap, root, season) }
}

fn next_tip(network: Network, gap: Gap, root: Root, season: Season) -> Tip {
  // A twist that's still held does go on, and fuses as soon as its time is up.
  claim if root.tip is :twisted(held)
      and network.has_wood_at(root.tip_spot(gap))
      and root.bamboo > 0 {
    if held + 1 >= seasons_to_fuse { result is :fused } else { result is :twisted(_) }
  }

  if root.is_joined() { return root.tip }
  if root.tip is :reaching(crept) and not has_arrived(root) { return :reaching(crept + 1) }
  if not network.has_wood_at(root.tip_spot(gap)) {
    return if is_first_there(network, gap, root) { :settled } else { :touching }
  }

  :twisted(held) = root.tip else return :touching
  if season == :monsoon and root.bamboo == 0 { return :touching }
  if held >= seasons_to_fuse - 1 { :fused } else { :twisted(held + 1) }
}

// Whether the tip is at the far end of its gap by the end of this season, and not yet joined there.
fn has_arrived(root: Root) -> Bool {
  match root.tip {
    :reaching(crept) => crept >= seasons_to_reach - 1
    :touching | :twisted(_) => true
    :settled | :fused => false
  }
}

// If several tips get to an empty spot together, the one in the first gap takes it.
fn is_first_there(network: Network, gap: Gap, root: Root) -> Bool {
  for earlier in 0..gap {
    other = network.roots[earlier] else continue
    if has_arrived(other) and other.tip_spot(earlier) == root.tip_spot(gap) { return false }
  }

  true
}
