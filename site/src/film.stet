// The passing of time, as a list of shots to play one after another.
import ./picture/geometry { ease }
import ./picture/mood { Mood, mood_of }
import ./picture/procession { walk_length }
import ./picture/scene { Scene }
import ./rules/crossing { Crossing }
import ./rules/diary { Diary, with_jobs }
import ./rules/game { Game, Photo }
import ./rules/network { Network }
import ./rules/weather { Season }
import ./rules/year { Year }

pub data Shot {
  year: Int,
  season: Season?,  // It's none in a time-lapse.
  seconds: F64,
  before: Network,
  after: Network,
  mood_before: Mood = mood.dry_season,
  mood_after: Mood = mood.dry_season,
  crossing: Crossing? = none,
}

// The light changes early in a shot, so that most of a season is seen in its own weather.
pub fn Shot.scene(self, share: F64) -> Scene {
  if @crossing is some(crossing) { return Scene.of_crossing(@year, crossing, share) }
  mood = @mood_before.toward(@mood_after, ease(share * 2.5))
  Scene { year: @year, before: @before, after: @after, share, mood }
}

table seconds_for(season: Season) -> F64 {
  :spring  => 0.8
  :monsoon => 1.7
  :autumn  => 0.9
  :winter  => 0.6
}

pub fn seasons_of(year: Year, number: Int) -> List<Shot> {
  var shots = List<Shot>()
  for stage in year.stages {
    season = stage.conditions.season
    shots.push(Shot {
      year: number,
      season,
      seconds: seconds_for(season),
      before: stage.before,
      after: stage.after,
      mood_before: shots.last()?.mood_after else mood.dry_season,
      mood_after: mood_of(season, year.weather.monsoon),
    })
  }

  shots
}

const first_crossing_speed = 170.0

pub fn first_crossing(photo: Photo) -> Shot {
  Shot {
    year: photo.year,
    season: :winter,
    seconds: walk_length(photo.crossing.party) / first_crossing_speed,
    before: photo.crossing.bridge,
    after: photo.crossing.bridge,
    crossing: photo.crossing,
  }
}

// The whole history of a bridge, with a shot for each year. However long that is, it takes no more
// than `longest_time_lapse` seconds.
pub fn time_lapse(diary: Diary) -> List<Shot> {
  seconds = min(0.5, longest_time_lapse / F64(max(diary.years.size, 1)))
  var game = Game(diary.seed), shots = List<Shot>()
  for jobs in diary.years {
    game = with_jobs(game, jobs)
    (year, before) = (game.year, game.bridge)
    game.pass_year()
    shots.push(Shot { year, season: none, seconds, before, after: game.bridge })
  }

  shots
}

const longest_time_lapse = 20.0

// Those who have crossed before, and still can, come by while the keepers work.
pub fn regulars(game: Game) -> List<Crossing> {
  // They cross today's bridge, and not the one in their photo.
  claim every crossing in result { crossing.bridge == game.bridge }

  game.album
    .filter(photo => photo.crossing.party is :child | :basket | :harvest)
    .filter_map(photo => Crossing.find(game.bridge, photo.crossing.party))
}

const stroll_seconds = 22.0

// The gorge between one film and the next.
pub fn everyday_scene(game: Game, crossings: [Crossing], seconds: F64) -> Scene {
  if crossings.is_empty() { return Scene.of(game.year, game.bridge) }
  strolls = seconds / stroll_seconds
  crossing = crossings[strolls.to_int_clamped(low: 0) % crossings.size]
  Scene.of_crossing(game.year, crossing, strolls.floor_mod(1.0))
}
