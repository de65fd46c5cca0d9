// Four seasons of a bridge, and what happened in them.
import ./aging { Conditions }
import ./crossing { Crossing }
import ./fusing
import ./lattice { Gap, gap_count }
import ./network { Network }
import ./weather { Season, Weather }

pub data Stage { conditions: Conditions, before: Network, after: Network }

pub data Year { weather: Weather, stages: List<Stage> } where stages.size == 4

pub fn Year.of(bridge: Network, weather: Weather) -> Year {
  var stages = List<Stage>(), before = bridge
  for season in Season.all {
    conditions = Conditions { season, weather, trodden: trodden_gaps(before) }
    after = fusing.after_season(before, conditions)
    stages.push(Stage { conditions, before, after })
    before = after
  }

  Year { weather, stages }
}

// As soon as a child can cross, the path is in use every day.
pub fn trodden_gaps(bridge: Network) -> List<Gap> {
  Crossing.find(bridge, :child)?.trail.gaps else []
}

pub fn Year.bridge_at_end(self) -> Network { @stages[3].after }

// A root withers when it's cut off from the trees by the loss of another.
pub type Event = snapped | rotted | withered | loosened | fused | began_to_rot

pub fn Event.is_loss(self) -> Bool { self is :snapped | :rotted | :withered }

pub fn Stage.event_at(self, gap: Gap) -> Event? {
  before = try @before.roots[gap]
  after = @after.roots[gap] else {
    if aging.snaps(@before, gap, @conditions) { return :snapped }
    return if aging.aged(@before, gap, @conditions) is none { :rotted } else { :withered }
  }

  match (before.tip, after.tip) {
    (:twisted(_), :fused) => :fused
    (:twisted(_), :touching) => :loosened
    else => if before.rot == 0 and after.rot > 0 { :began_to_rot } else { none }
  }
}

pub fn Year.events_at(self, gap: Gap) -> List<Event> {
  @stages.filter_map(stage => stage.event_at(gap))
}

pub fn Year.count(self, event: Event) -> Int {
  lattice.gaps_where(gap => @events_at(gap).has(event)).size
}
