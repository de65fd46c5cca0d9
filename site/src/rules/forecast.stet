// What the keepers can foresee: this year and the next, if no work is done and no new spores land.
import ./aging
import ./crossing
import ./game { Game }
import ./lattice { Gap, gap_count, gaps_where }
import ./network { Network }
import ./weather { Monsoon, Season, Weather }
import ./year { Event, Year }

pub type Forecast { pub readonly this_year: Year, pub readonly next_year: Year }
  claim @this_year.weather.spores.is_empty() and @next_year.weather.spores.is_empty()
  claim @next_year.stages[0].before == @this_year.stages[3].after

// It's told nothing of the weather but what the almanac shows, so it can't give the spores away.
pub fn Forecast.new(bridge: Network, monsoon: Monsoon, next_monsoon: Monsoon) -> Forecast {
  this_year = Year.of(bridge, Weather { monsoon })
  next_year = Year.of(this_year.bridge_at_end(), Weather { monsoon: next_monsoon })
  Forecast { this_year, next_year }
}

pub fn Forecast.of(game: Game) -> Forecast {
  claim result.this_year.stages[0].before == game.bridge
  claim result.this_year.weather.monsoon == game.monsoon_after(0)
    and result.next_year.weather.monsoon == game.monsoon_after(1)

  Forecast(game.bridge, game.monsoon_after(0), game.monsoon_after(1))
}

const worst_first: List<Event> = [:snapped, :rotted, :withered, :loosened]

// The worst that happens to this root in that year.
pub fn danger_at(year: Year, gap: Gap) -> Event? {
  events = year.events_at(gap)
  worst_first.first_where(danger => events.has(danger))
}

// A root that would wither isn't marked, since the work that would save it is on another.
fn is_at_risk(year: Year, gap: Gap) -> Bool {
  danger_at(year, gap) is some(danger) and danger != :withered
}

// Red is for this year, and amber for the next.
pub type Mark = red | amber

pub fn Forecast.mark_at(self, gap: Gap) -> Mark? {
  // No root breaks this year without being red, and none is red that comes to no harm.
  spec events = @this_year.events_at(gap)
  claim if events.has(:snapped) or events.has(:rotted) { result == some(:red) }
  claim if result == some(:red) {
    events.has(:snapped) or events.has(:rotted) or events.has(:loosened)
  }

  if is_at_risk(@this_year, gap) { return :red }
  if is_at_risk(@next_year, gap) { :amber } else { none }
}

pub fn Forecast.marked(self, mark: Mark) -> List<Gap> {
  claim every gap in 0..gap_count { result.has(gap) == (@mark_at(gap) == mark) }

  gaps_where(gap => @mark_at(gap) == mark)
}

// When a year passes with no new spores, amber turns red, and nothing turns red unannounced.
pub proof fn amber_turns_red(before: Game, after: Game, gap: Gap) {
  require after.seed == before.seed and game.is_a_year(before, after)
  require before.year_ahead().weather.spores.is_empty()
  claim if Forecast.of(before) returns earlier and Forecast.of(after) returns later {
    (earlier.mark_at(gap) != some(:amber) or later.mark_at(gap) == some(:red))
      and (later.mark_at(gap) != some(:red) or earlier.mark_at(gap) is not none)
  }

  // The year that was next is now this one.
  if Forecast.of(before) returns earlier and Forecast.of(after) returns later {
    prove before.year_ahead().weather == Weather { monsoon: before.monsoon_after(0) }
    prove earlier.this_year == before.year_ahead()
    prove after.monsoon_after(0) == before.monsoon_after(1)
    prove later.this_year == earlier.next_year
  }
}

// Two games with the same bridge and almanac have the same forecast, wherever their spores fall.
pub proof fn hides_the_spores(one: Game, other: Game) {
  require one.bridge == other.bridge
  require one.monsoon_after(0) == other.monsoon_after(0)
    and one.monsoon_after(1) == other.monsoon_after(1)
  claim if Forecast.of(one) returns first and Forecast.of(other) returns second { first == second }
}

pub fn Forecast.breaks_the_way(self) -> Bool {
  crossing.judge(@this_year.stages[0].before) is not none
    and crossing.judge(@this_year.bridge_at_end()) is none
}

// How hard a monsoon pulls at a root, and what the root will hold by then.
pub data Strain { pull: Int, hold: Int }

// Returns none if there's no root here when that year's monsoon comes.
pub fn strain_at(year: Year, gap: Gap) -> Strain? {
  claim (result is none) == (year.stages[1].before.roots[gap] is none)

  // The figures never show a root holding if it will snap, or giving way if it won't.
  claim (result is some(strain) and strain.pull > strain.hold) == year.events_at(gap).has(:snapped)

  stage = year.stages[Int(Season.monsoon)]
  if stage.before.roots[gap] is none { return none }
  Strain { pull: year.weather.monsoon.force_on(gap), hold: aging.hold_of(stage.before, gap) }
}
