// The light and the weather of each season. Moods can be blended, so one season fades into the
// next.
import ../rules/weather { Monsoon, Season }
import ./brush { Color, rgb }
import ./geometry { mix }

// The numbers go from 0 to 1. The tint is multiplied into the whole picture.
pub data Mood {
  sky: Color,
  horizon: Color,
  tint: Color,
  sun: F64 = 1.0,
  rain: F64 = 0.0,
  flood: F64 = 0.0,
}

pub const dry_season = Mood {
  sky: rgb(139, 196, 205),
  horizon: rgb(253, 238, 196),
  tint: rgb(255, 255, 255),
}

pub fn mood_of(season: Season, monsoon: Monsoon) -> Mood {
  match season {
    :spring => Mood {
      sky: rgb(126, 197, 224),
      horizon: rgb(240, 250, 222),
      tint: rgb(240, 255, 232),
    }
    :monsoon => storm(F64(Int(monsoon) + 1) / F64(Monsoon.all.size))
    :autumn => Mood {
      sky: rgb(176, 178, 196),
      horizon: rgb(255, 208, 150),
      tint: rgb(255, 232, 200),
    }
    :winter => dry_season
  }
}

fn storm(fury: F64) -> Mood {
  Mood {
    sky: rgb(132, 152, 165).toward(rgb(62, 76, 98), fury),
    horizon: rgb(205, 216, 214).toward(rgb(150, 168, 178), fury),
    tint: rgb(214, 228, 232).toward(rgb(140, 162, 188), fury),
    sun: 0.0,
    rain: fury,
    flood: fury,
  }
}

pub fn Mood.toward(self, other: Mood, share: F64) -> Mood {
  Mood {
    sky: @sky.toward(other.sky, share),
    horizon: @horizon.toward(other.horizon, share),
    tint: @tint.toward(other.tint, share),
    sun: mix(@sun, other.sun, share),
    rain: mix(@rain, other.rain, share),
    flood: mix(@flood, other.flood, share),
  }
}
