import icons { Icon }
import widgets/dialog
import widgets/shortcuts
import widgets/toasts
import widgets/tooltips
import ./album { Album, NewPhoto }
import ./almanac { Almanac }
import ./fingers
import ./goal { Goal }
import ./help { Help }
import ./notes
import ./orders { obey }
import ./outlook
import ./picture/lettering { BoldLettering, Lettering }
import ./saved
import ./showing
import ./sounds
import ./stage { Stage }
import ./story
import ./tending
import ./tools { Days, Tools }

with Lettering = BoldLettering {}

// A bridge is never thrown away without a yes.
claim before saved.start_over() { dialog.confirm returned true }

// Nothing else writes to the browser's storage, so nothing can go round that.
claim never uses Storage.set except [
  saved.add_job,
  saved.undo_job,
  saved.end_year,
  saved.start_over,
  sounds.toggle,
]

// Those four all go through the check that this tab isn't behind the others.
claim never uses Storage.set except [saved.write, sounds.toggle]

view Page() {
  var listener = shortcuts.Listener()

  <main
    class="game dark"
    on.keydown={
      order = @listener.press(event, orders.commands) else return

      // An arrow key may be held down, but holding N mustn't pass year after year.
      if not event.repeat or order is :step_to(_) | :look_to(_) { obey(order) }
    }
    on.pointerdown={fingers.land(event)}
    on.pointerup={fingers.lift(event)}
    on.pointercancel={fingers.lift(event)}
  >
    <Stage/>
    <header>
      <Almanac/>
      <div class="corner"><Goal/><Menu/></div>
    </header>
    <footer>
      <Inspector/>
      if not showing.is_playing { <Keeper/> }
      <div class="panel bar"><Tools/><YearControls/></div>
    </footer>
    <Overlays/>
    <dialog.ConfirmDialog/>
    <toasts.ToastList/>
    <tooltips.Tooltips/>
  </main>
}

view Menu() {
  <nav class="panel" aria-label="Game">
    <button class="ghost small" aria-label="Album" on.click={obey(:open(:album))}>
      <Icon name={icons.book_image}/>
      "Album"
    </button>
    <button class="ghost small" aria-label="Help" on.click={obey(:open(:help))}>
      <Icon name={icons.circle_question_mark}/>
      "Help"
    </button>
    <button
      class="ghost small icon"
      aria-label="Sound"
      data-tip="Sound"
      aria-pressed={sounds.is_on}
      on.click={sounds.toggle()}
    >
      <Icon name={if sounds.is_on { icons.volume_2 } else { icons.volume_x }}/>
    </button>
  </nav>
}

view Inspector() {
  <div role="status" aria-label="The chosen root">
    if not showing.is_playing and tending.chosen is some(gap) {
      note = notes.note_on(saved.game.bridge, gap, outlook.ahead)
      <div class="panel note" on.pointerleave={if not event.touch { tending.look_away() }}>
        <strong>{note.title}</strong>
        <p>{note.facts.join(" ")}</p>
        if not note.figures.is_empty() { <p class="figures">{note.figures.join(" ")}</p> }
        if note.warning is some(warning) {
          <p class="danger-ahead" class.amber={outlook.amber.has(gap)}>{warning}</p>
        }
      </div>
    }
  </div>
}

view Keeper() {
  if tending.refusal is some(refusal) {
    <p class="panel refusal" role="alert">{refusal.reason}</p>
  } else if saved.is_unreadable {
    <p class="panel refusal" role="alert">
      "Your saved bridge couldn't be read. Any work here will take its place."
    </p>
  } else {
    <p class="panel advice" role="status">
      <b>{story.keeper_in(saved.game.year)}</b>" {outlook.counsel.words}"
    </p>
  }
}

view YearControls() {
  <div class="year-controls">
    <Days/>
    <button
      class="ghost icon"
      aria-label="Undo"
      data-tip="Undo"
      disabled={showing.is_playing or not saved.can_undo}
      on.click={obey(:undo)}
    >
      <Icon name={icons.undo_2}/>
    </button>
    <button class="primary move-on" on.click={obey(:move_on)}>
      if showing.is_playing { "Skip ahead" } else { "Let the year pass" }
    </button>
  </div>
}

view Overlays() {
  overlay = showing.overlay else return

  match overlay {
    :album => <Album
      photos={showing.game.album}
      can_look_back={saved.game.year > 1 and not showing.is_playing}
      on.close={showing.close_overlay()}
      on.look_back={showing.look_back()}
    />
    :help => <Help on.close={showing.close_overlay()} on.start_over={orders.ask_to_start_over()}/>
    :new_photo(photo) => <NewPhoto
      photo={photo}
      on.close={showing.close_overlay()}
      on.look_back={showing.look_back()}
    />
  }
}
