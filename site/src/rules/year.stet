// Four seasons of a bridge, and what happened in them.
import ./aging { Conditions, withstands }
import ./crossing { Crossing, Party, is_safe }
import ./fusing
import ./lattice { Gap, gap_count }
import ./network { Network }
import ./season { is_season }
import ./trails { Trail }
import ./weather { Season, Weather }

// One season of a bridge. It can't be made from any two bridges but those that the rules allow.
pub type Stage {
  pub readonly conditions: Conditions,
  pub readonly before: Network,
  pub readonly after: Network,
}
  claim is_season(@before, @conditions, @after)
  claim is_footpath(@conditions.trodden, @before)

pub type Year { pub readonly weather: Weather, pub readonly stages: List<Stage> }
  // A year is the four seasons in order, all in its own weather.
  claim @stages.size == 4 and every i in 0..4 {
    Int(@stages[i].conditions.season) == i and @stages[i].conditions.weather == @weather
  }
  // Nothing happens to the bridge between one season and the next.
  claim every i in 1..4 { @stages[i].before == @stages[i - 1].after }

pub fn Year.of(bridge: Network, weather: Weather) -> Year {
  claim result.stages[0].before == bridge and result.weather == weather

  // Each load of the page replays the past years, so one that hung or panicked would lose the game.
  claim terminates
  claim never panics

  var stages = List<Stage>(), before = bridge
  for season in Season.all {
    conditions = Conditions { season, weather, trodden: trodden_gaps(before) }
    after = fusing.after_season(before, conditions)
    stages.push(Stage { conditions, before, after })
    before = after
  }

  Year { weather, stages }
}

// As soon as a child can cross, the path is in use every day.
pub fn trodden_gaps(bridge: Network) -> List<Gap> {
  claim is_footpath(result, bridge)

  Crossing.find(bridge, :child)?.trail.gaps else []
}

// These gaps are a child's safe way across, or else there's no such way and nobody walks at all.
spec fn is_footpath(gaps: [Gap], bridge: Network) -> Bool {
  if gaps.is_empty() {
    return every trail: Trail { not is_safe(trail, bridge, Party.child.load) }
  }

  any trail: Trail {
    trail.gaps == gaps and is_safe(trail, bridge, Party.child.load)
  }
}

pub fn Year.bridge_at_end(self) -> Network {
  claim result == @stages[3].after and is_later(@stages[0].before, result, 4)

  // Each stage adds one season.
  proof adds_a_season(@stages[0].before, 0, @stages[0])
  proof adds_a_season(@stages[0].before, 1, @stages[1])
  proof adds_a_season(@stages[0].before, 2, @stages[2])
  proof adds_a_season(@stages[0].before, 3, @stages[3])  // That makes four.
  @stages[3].after
}

// What a player can see of the time that has gone by. A twist's count has gone up by just this many
// seasons, and it has fused only if that took it to six. No root has appeared, and no joint has
// come undone.
pub spec fn is_later(before: Network, after: Network, seasons: Int) -> Bool {
  every gap in 0..gap_count {
    if after.roots[gap] is some(later) {
      before.roots[gap] is some(root) and match later.tip {
        :twisted(held) => root.tip is :twisted(was) and held == was + seasons
        :fused => root.tip is :fused or (root.tip is :twisted(was) and was + seasons >= 6)
        :settled => root.tip is not :fused
        :reaching(_) | :touching => not root.is_joined()
      }
    }
  }
}

proof fn adds_a_season(start: Network, seasons: Int, stage: Stage) {
  require seasons >= 0 and is_later(start, stage.before, seasons)
  claim is_later(start, stage.after, seasons + 1)
}

// A root withers when it's cut off from the trees by the loss of another.
pub type Event = snapped | rotted | withered | loosened | fused | began_to_rot

pub fn Stage.events_at(self, gap: Gap) -> List<Event> {
  claim every event: Event { result.has(event) == befalls(self, gap, event) }

  before = @before.roots[gap] else return []
  after = @after.roots[gap] else {
    if aging.snaps(@before, gap, @conditions) { return [:snapped] }
    return if aging.aged(@before, gap, @conditions) is none { [:rotted] } else { [:withered] }
  }

  var events: List<Event> = match (before.tip, after.tip) {
    (:twisted(_), :fused) => [:fused]
    (:twisted(_), :touching) => [:loosened]
    else => []
  }

  if before.rot == 0 and after.rot > 0 { events.push(:began_to_rot) }
  events
}

// Whether this happened to the root in this gap, whatever else did.
spec fn befalls(stage: Stage, gap: Gap, event: Event) -> Bool {
  before = stage.before.roots[gap] else return false
  after = stage.after.roots[gap]
  is_broken = not withstands(stage.before, gap, stage.conditions)
  match event {
    :snapped => is_broken and stage.conditions.season == :monsoon
    :rotted => is_broken and stage.conditions.season == :autumn
    :withered => after is none and not is_broken
    :loosened => before.tip is :twisted(_) and after?.tip == some(:touching)
    :fused => before.tip != :fused and after?.tip == some(:fused)
    :began_to_rot => before.rot == 0 and (after?.rot else 0) > 0
  }
}

pub fn Year.events_at(self, gap: Gap) -> List<Event> {
  // The warnings and the report are told all that happens to a root, and nothing that doesn't.
  claim every event: Event {
    result.has(event) == any stage in @stages { befalls(stage, gap, event) }
  }

  @stages.flat_map(stage => stage.events_at(gap))
}

pub fn Year.count(self, event: Event) -> Int {
  lattice.gaps_where(gap => @events_at(gap).has(event)).size
}
