// Who may cross. Villagers cross only along a connected path that's strong enough for their load,
// and the only way to get a Crossing is to have such a path.
import ./lattice { Gap, east_landing, gap_count, west_landing }
import ./network { Network }
import ./trails { Trail }

// In the order that they come to the bridge. A party keeps together, so every root on its path has
// to bear the whole load.
pub table Party | load: Int {
  child         | 25
  basket        | 70
  harvest       | 160
  wedding       | 360
  village       | 600
}

pub type Crossing {
  pub readonly party: Party,
  pub readonly bridge: Network,
  pub readonly trail: Trail,
}
  claim is_safe(@trail, @bridge, @party.load)
  // Nobody ever sets foot on dead wood.
  claim every spot in @trail.spots { @bridge.has_wood_at(spot) }

// The trail goes from bank to bank, over joined roots that each bear the load and their own stone.
pub spec fn is_safe(trail: Trail, bridge: Network, load: Int) -> Bool {
  trail.start() == west_landing and trail.end() == east_landing and every gap in trail.gaps {
    bridge.roots[gap] is some(root)
      and root.tip is :settled | :fused
      and bridge.strength(gap) >= load + root.stone_load()
  }
}

pub fn Crossing.find(bridge: Network, party: Party) -> Crossing? {
  claim if result is some(crossing) { crossing.party == party and crossing.bridge == bridge }
  claim terminates
  claim never panics

  // Nobody is turned back while there's a safe way over.
  claim if result is none {
    every trail: Trail { not is_safe(trail, bridge, party.load) }
  }

  trail = try way_across(spares_of(bridge), party.load)
  prove network.carries_sap(trail, bridge.roots)
  Crossing { party, bridge, trail }
}

// What someone could carry over the root in this gap, or none if it can't be walked on at all.
pub fn spare_at(bridge: Network, gap: Gap) -> Int? {
  claim match bridge.roots[gap] {
    some(root) if root.tip is :settled | :fused =>
      result == bridge.strength(gap) - root.stone_load()
    else => result is none
  }

  root = try bridge.roots[gap]
  if root.is_joined() { bridge.strength(gap) - root.stone_load() } else { none }
}

fn spares_of(bridge: Network) -> List<Int?> {
  List.filled_by(gap_count, gap => spare_at(bridge, gap))
}

fn way_across(spares: [Int?], load: Int) -> Trail? {
  open = spares.map(found => found is some(spare) and spare >= load)
  trails.explore([west_landing], open)[east_landing]
}

// The strongest way across, and the most that it could take.
pub data Verdict { trail: Trail, load: Int }

// Returns none if the banks aren't joined yet.
pub fn judge(bridge: Network) -> Verdict? {
  claim terminates
  claim never panics
  claim if result is none {
    every trail: Trail { not joins_banks(trail, bridge) }
  }

  // Its own trail bears that load. It's 0 if some root can't bear even its own stone.
  claim if result is some(verdict) {
    joins_banks(verdict.trail, bridge)
      and (verdict.load == 0 or (verdict.load > 0 and is_safe(verdict.trail, bridge, verdict.load)))
  }

  // No trail bears more.
  claim if result is some(verdict) {
    every trail: Trail { not is_safe(trail, bridge, verdict.load + 1) }
  }

  spares = spares_of(bridge)
  loads = spares.filter_map(spare => spare).sorted()
  for at, load in reverse loads {
    invariant every tried in loads[at..] {
      every trail: Trail { not is_safe(trail, bridge, tried) }
    }

    if way_across(spares, load) is some(trail) {
      prove every other: Trail { not is_safe(other, bridge, load + 1) } by {
        has_weakest(other, bridge, loads, load + 1)
      }

      return Verdict { trail, load: max(load, 0) }
    }
  }

  prove every trail: Trail { not joins_banks(trail, bridge) } by {
    has_weakest(trail, bridge, loads, -10)
  }

  none
}

// The figure never promises a crossing that's refused, or hides one that would be made.
pub proof fn foretells(bridge: Network, party: Party) {
  claim if judge(bridge) returns verdict and Crossing.find(bridge, party) returns crossing {
    (crossing is not none) == ((verdict?.load else 0) >= party.load)
  }
}

spec fn joins_banks(trail: Trail, bridge: Network) -> Bool {
  trail.start() == west_landing
    and trail.end() == east_landing
    and every gap in trail.gaps { bridge.roots[gap]?.tip is some(:settled | :fused) }
}

// A trail bears just what its weakest root does, so only the roots' own loads need to be tried.
proof fn has_weakest(trail: Trail, bridge: Network, loads: [Int], load: Int) {
  require every gap in 0..gap_count {
    if spare_at(bridge, gap) is some(spare) { loads.has(spare) }
  }

  claim if is_safe(trail, bridge, load) {
    any most in loads { most >= load and is_safe(trail, bridge, most) }
  }

  if is_safe(trail, bridge, load)
      and trail.gaps.min_by(gap => spare_at(bridge, gap) else 0) is some(weakest) {
    prove spare_at(bridge, weakest) is some(most)
      and loads.has(most)
      and is_safe(trail, bridge, most)
  }
}
