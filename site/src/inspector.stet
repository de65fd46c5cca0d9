// The note on the place that's chosen.
import ./notes
import ./outlook
import ./saved
import ./showing
import ./tending

pub view Inspector() {
  <div role="status" aria-label="The chosen root">
    if not showing.is_playing and tending.chosen is some(gap) {
      note = notes.note_on(saved.game.bridge, gap, outlook.ahead)
      <div class="panel note" on.pointerleave={if not event.touch { tending.look_away() }}>
        <strong>{note.title}</strong>
        <p>{note.facts.join(" ")}</p>
        if not note.figures.is_empty() { <p class="figures">{note.figures.join(" ")}</p> }
        if note.warning is some(warning) {
          <p class="danger-ahead" class.amber={outlook.amber.has(gap)}>{warning}</p>
        }
      </div>
    }
  </div>
}
