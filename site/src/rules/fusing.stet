// What a season does to the tips of the roots. Roots fuse only after they've stayed in contact for
// `seasons_to_fuse` seasons in a row.
import ./aging { Conditions }
import ./lattice { Gap, Spot, gap_count, spot_count }
import ./network { Network, keeps_wood, loses_nothing }
import ./root { Root, Tip, seasons_to_fuse, seasons_to_reach }
import ./season { is_season, settles_singly, stays_fed, touches_only_wood }
import ./weather { Season }

// The whole bridge a season later. Roots that snap or rot go first, and those that they cut off
// die with them, so a tip can't count a season against wood that has died in it.
pub fn after_season(network: Network, conditions: Conditions) -> Network {
  claim is_season(network, conditions, result)

  standing = List.filled_by(gap_count, gap => aging.aged(network, gap, conditions))
  survivors = Network.of(standing)
  proof keeps_wood(survivors, network)

  // The wood that survives is just what stays fed.
  prove every spot in 0..spot_count {
    if survivors.has_wood_at(spot) { stays_fed(network, conditions, spot) }
  }

  prove every spot in 0..spot_count {
    if stays_fed(network, conditions, spot) { survivors.has_wood_at(spot) }
  }

  later = advance_tips(survivors, conditions.season)

  // The rules are proved one at a time, so that a report names the one that's broken.
  prove season.keeps_the_living(network, conditions, later)
  prove season.thickens_under_load(network, conditions, later)
  prove season.rots_only_from_rot(network, conditions, later)
  prove season.fuses_only_in_contact(network, later)
  prove season.fuses_on_time(network, conditions, later)
  prove season.settles_only_where_empty(network, conditions, later)
  prove settles_singly(network, later)
  later
}

fn advance_tips(network: Network, season: Season) -> Network {
  claim every spot in 0..spot_count {
    if network.has_wood_at(spot) { result.has_wood_at(spot) }
  }

  claim every gap in 0..gap_count { result.roots[gap] == advanced(network, gap, season) }
  claim settles_singly(network, result)
  claim touches_only_wood(result)

  roots = List.filled_by(gap_count, gap => advanced(network, gap, season))
  proof loses_nothing(network, roots)
  later = Network.of(roots)

  // The spot that a tip arrives at has wood already, or else the first tip there brings it.
  prove every gap in 0..gap_count {
    if arrival_at(network, gap) is some(spot) { later.has_wood_at(spot) }
  } by {
    spec first = first_to_arrive(network, gap, 0)
    prove later.roots[first] is some(root) and root.tip_spot(first) == arrival_at(network, gap)
  }

  later
}

spec fn arrival_at(network: Network, gap: Gap) -> Spot? {
  root = try network.roots[gap]
  if has_arrived(root) { root.tip_spot(gap) } else { none }
}

// Of the tips that arrive where this gap's does, the one that would take the spot if it were empty.
spec fn first_to_arrive(network: Network, gap: Gap, from: Gap) -> Gap {
  require from <= gap
  decreases gap - from
  claim arrival_at(network, result) == arrival_at(network, gap)
  claim every earlier in from..result { arrival_at(network, earlier) != arrival_at(network, gap) }

  if arrival_at(network, from) == arrival_at(network, gap) { return from }
  first_to_arrive(network, gap, from + 1)
}

fn advanced(network: Network, gap: Gap, season: Season) -> Root? {
  root = try network.roots[gap]
  Root { ..root, tip: next_tip(network, gap, root, season) }
}

fn next_tip(network: Network, gap: Gap, root: Root, season: Season) -> Tip {
  if root.is_joined() { return root.tip }
  if root.tip is :reaching(crept) and not has_arrived(root) { return :reaching(crept + 1) }
  if not network.has_wood_at(root.tip_spot(gap)) {
    return if is_first_there(network, gap, root) { :settled } else { :touching }
  }

  :twisted(held) = root.tip else return :touching
  if season == :monsoon and root.bamboo == 0 { return :touching }
  if held >= seasons_to_fuse - 1 { :fused } else { :twisted(held + 1) }
}

// Whether the tip is at the far end of its gap by the end of this season, and not yet joined there.
fn has_arrived(root: Root) -> Bool {
  match root.tip {
    :reaching(crept) => crept >= seasons_to_reach - 1
    :touching | :twisted(_) => true
    :settled | :fused => false
  }
}

// If several tips get to an empty spot together, the one in the first gap takes it.
fn is_first_there(network: Network, gap: Gap, root: Root) -> Bool {
  claim result
    == every earlier in 0..gap { arrival_at(network, earlier) != some(root.tip_spot(gap)) }

  for earlier in 0..gap {
    other = network.roots[earlier] else continue
    if has_arrived(other) and other.tip_spot(earlier) == root.tip_spot(gap) { return false }
  }

  true
}
