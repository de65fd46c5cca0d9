// What the keepers can foresee: this year and the next, if no work is done and no new spores land.
import ./aging
import ./crossing
import ./game { Game }
import ./lattice { Gap, gaps_where }
import ./network { Network }
import ./weather { Monsoon, Season, Weather }
import ./year { Event, Year }

pub type Forecast { pub readonly this_year: Year, pub readonly next_year: Year }
  claim @this_year.weather.spores.is_empty() and @next_year.weather.spores.is_empty()
  claim @next_year.stages[0].before == @this_year.stages[3].after

// It's told nothing of the weather but what the almanac shows, so it can't give the spores away.
pub fn Forecast.new(bridge: Network, monsoon: Monsoon, next_monsoon: Monsoon) -> Forecast {
  this_year = Year.of(bridge, Weather { monsoon })
  next_year = Year.of(this_year.bridge_at_end(), Weather { monsoon: next_monsoon })
  Forecast { this_year, next_year }
}

pub fn Forecast.of(game: Game) -> Forecast {
  claim result.this_year.stages[0].before == game.bridge
  claim result.this_year.weather.monsoon == game.monsoon_after(0)
    and result.next_year.weather.monsoon == game.monsoon_after(1)

  Forecast(game.bridge, game.monsoon_after(0), game.monsoon_after(1))
}

// The worst that happens to this root in that year.
pub fn danger_at(year: Year, gap: Gap) -> Event? {
  year.events_at(gap).last_where(event => event.is_loss() or event == :loosened)
}

// A root that would wither isn't marked, since the work that would save it is on another.
fn is_at_risk(year: Year, gap: Gap) -> Bool {
  danger_at(year, gap) is some(danger) and danger != :withered
}

// Red is for this year, and amber for the next.
pub type Mark = red | amber

pub fn Forecast.mark_at(self, gap: Gap) -> Mark? {
  if is_at_risk(@this_year, gap) { return :red }
  if is_at_risk(@next_year, gap) { :amber } else { none }
}

pub fn Forecast.marked(self, mark: Mark) -> List<Gap> { gaps_where(gap => @mark_at(gap) == mark) }

pub fn Forecast.breaks_the_way(self) -> Bool {
  crossing.judge(@this_year.stages[0].before) is not none
    and crossing.judge(@this_year.bridge_at_end()) is none
}

// How hard a monsoon pulls at a root, and what the root will hold by then.
pub data Strain { pull: Int, hold: Int }

// Returns none if there's no root here when that year's monsoon comes.
pub fn strain_at(year: Year, gap: Gap) -> Strain? {
  stage = year.stages[Int(Season.monsoon)]
  if stage.before.roots[gap] is none { return none }
  Strain { pull: year.weather.monsoon.force_on(gap), hold: aging.hold_of(stage.before, gap) }
}
