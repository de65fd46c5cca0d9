// The keeper's advice, which gives way to a refusal or a warning.
import ./outlook
import ./saved
import ./story
import ./tending

pub view Keeper() {
  if tending.refusal is some(refusal) {
    <p class="panel refusal" role="alert">{refusal.reason}</p>
  } else if saved.is_unreadable {
    <p class="panel refusal" role="alert">
      "Your saved bridge couldn't be read. Any work here will take its place."
    </p>
  } else {
    <p class="panel advice" role="status">
      <b>{story.keeper_in(saved.game.year)}</b>" {outlook.counsel.words}"
    </p>
  }
}
