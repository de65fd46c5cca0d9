// The passing of time, as a list of shots to play one after another.
import ./picture/geometry { ease }
import ./picture/mood { Mood, mood_of }
import ./picture/scene { Scene }
import ./rules/network { Network }
import ./rules/weather { Season }
import ./rules/year { Year }

pub data Shot {
  year: Int,
  season: Season,
  seconds: F64,
  before: Network,
  after: Network,
  mood_before: Mood = mood.dry_season,
  mood_after: Mood = mood.dry_season,
}

// The light changes early in a shot, so that most of a season is seen in its own weather.
pub fn Shot.scene(self, share: F64) -> Scene {
  mood = @mood_before.toward(@mood_after, ease(share * 2.5))
  Scene { before: @before, after: @after, share, mood }
}

table seconds_for(season: Season) -> F64 {
  :spring  => 0.8
  :monsoon => 1.7
  :autumn  => 0.9
  :winter  => 0.6
}

pub fn seasons_of(year: Year, number: Int) -> List<Shot> {
  var shots = List<Shot>()
  for stage in year.stages {
    season = stage.conditions.season
    shots.push(Shot {
      year: number,
      season,
      seconds: seconds_for(season),
      before: stage.before,
      after: stage.after,
      mood_before: shots.last()?.mood_after else mood.dry_season,
      mood_after: mood_of(season, year.weather.monsoon),
    })
  }

  shots
}
