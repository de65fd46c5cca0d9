// What's known about the bridge and the year ahead, for the markers and the notes.
import ./advice
import ./picture/marks { Tag }
import ./rules/crossing
import ./rules/forecast { Forecast }
import ./rules/lattice
import ./saved
import ./showing

pub live year_ahead = saved.game.year_ahead()
pub live counsel = advice.advice_for(saved.game, @year_ahead)

// While a film plays, this stays as it was before, like the rest of the panels.
pub live ahead = Forecast.of(showing.game)
pub live red = @ahead.marked(:red)
pub live amber = @ahead.marked(:amber)

// Each root on the strongest way across is tagged with what it could carry.
pub live tags = (crossing.judge(saved.game.bridge)?.trail.gaps else []).map(gap => tag_for(gap))

fn tag_for(gap: lattice.Gap) -> Tag {
  load = max(crossing.spare_at(saved.game.bridge, gap) else 0, 0)
  Tag { gap, load, is_enough: load >= (saved.game.next_party()?.load else 0) }
}
