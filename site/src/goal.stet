// Who is waiting to cross, and how near the bridge is to bearing them.
import ./rules/crossing
import ./showing
import ./story

live verdict = crossing.judge(showing.bridge)

pub view Goal() {
  <section class="panel goal" aria-label="Next to cross">
    if showing.game.next_party() is some(party) {
      <small>
        if showing.shot?.crossing is none { "Waiting to cross" } else { "Crossing now" }
      </small>
      <p class="party"><strong>{story.title_of(party)}</strong>" "<span>"{party.load} kg"</span></p>
      <progress
        aria-label="Strength toward that load"
        max={party.load}
        value={min(@verdict?.load else 0, party.load)}
      ></progress>
    } else {
      <small>"Everyone has crossed"</small>
      <p class="party"><strong>"Keep it living"</strong></p>
    }
    <p class="bearing">
      if @verdict is some(verdict) {
        "The bridge bears {verdict.load} kg"
      } else {
        "The banks aren't joined"
      }
    </p>
  </section>
}
