// Who is waiting to cross, and how near the bridge is to bearing them.
import ./outlook
import ./rules/crossing
import ./showing
import ./story

live verdict = crossing.judge(showing.bridge)

// A time-lapse shows other years' bridges, which the warning isn't about.
live will_break = outlook.ahead.breaks_the_way() and not showing.look_back.running

pub view Goal() {
  <section class="panel goal" aria-label="Next to cross">
    if showing.game.next_party() is some(party) {
      <small>
        if showing.shot?.crossing is none { "Waiting to cross" } else { "Crossing now" }
      </small>
      <p class="party"><strong>{story.title_of(party)}</strong>" "<span>"{party.load} kg"</span></p>
      <progress
        aria-label="Strength toward that load"
        max={party.load}
        value={min(@verdict?.load else 0, party.load)}
      ></progress>
    } else {
      <small>"Everyone has crossed"</small>
      <p class="party"><strong>"Keep it living"</strong></p>
    }
    <p class="bearing">
      if @verdict is some(verdict) {
        "The bridge bears {verdict.load} kg"
      } else {
        "The banks aren't joined"
      }
    </p>
    if @will_break and @verdict is not none {
      <p class="breaking">"This year will break the way across."</p>
    }
  </section>
}
