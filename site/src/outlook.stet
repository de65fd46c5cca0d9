// What's known about the bridge and the years ahead, for the markers and the notes.
import ./advice
import ./picture/labels { Tag }
import ./rules/crossing
import ./rules/forecast { Forecast }
import ./rules/game { Game }
import ./rules/lattice
import ./rules/propping
import ./saved
import ./showing

// While a film plays, this stays as it was before, like the rest of the panels.
pub live ahead = Forecast.of(showing.game)
pub live red = @ahead.marked(:red)
pub live amber = @ahead.marked(:amber)

pub live prop = propping.next_prop(showing.game)
pub live counsel = advice.advice_for(showing.game, @ahead, @prop)
pub live picked_out = if @counsel.is_for_bamboo() { @prop?.gap } else { none }

pub live tags = tags_for(saved.game)

// Each root on the strongest way across is tagged with what it could carry.
pub fn tags_for(game: Game) -> List<Tag> {
  (crossing.judge(game.bridge)?.trail.gaps else []).map(gap => tag_for(game, gap))
}

fn tag_for(game: Game, gap: lattice.Gap) -> Tag {
  load = max(crossing.spare_at(game.bridge, gap) else 0, 0)
  Tag { gap, load, is_enough: load >= (game.next_party()?.load else 0) }
}
