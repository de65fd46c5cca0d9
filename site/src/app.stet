import widgets/dialog
import widgets/shortcuts
import widgets/toasts
import widgets/tooltips
import ./album { Album, NewPhoto }
import ./almanac { Almanac }
import ./fingers
import ./goal { Goal }
import ./help { Help }
import ./inspector { Inspector }
import ./keeper { Keeper }
import ./menu { Menu }
import ./orders { obey }
import ./picture/lettering { BoldLettering, Lettering }
import ./saved
import ./showing
import ./sounds
import ./stage { Stage }
import ./tools { Bar }

with Lettering = BoldLettering {}

// A bridge is never thrown away without a yes.
claim before saved.start_over() { dialog.confirm returned true }

// Nothing else writes to the browser's storage, so nothing can go round that.
claim never uses Storage.set except [
  saved.add_job,
  saved.undo_job,
  saved.end_year,
  saved.start_over,
  sounds.toggle,
]

// Those four all go through the check that this tab isn't behind the others.
claim never uses Storage.set except [saved.write, sounds.toggle]

view Page() {
  var listener = shortcuts.Listener()

  <main
    class="game dark"
    on.keydown={
      order = @listener.press(event, orders.commands) else return

      // An arrow key may be held down, but holding N mustn't pass year after year.
      if not event.repeat or order is :step_to(_) | :look_to(_) { obey(order) }
    }
    on.pointerdown={fingers.land(event)}
    on.pointerup={fingers.lift(event)}
    on.pointercancel={fingers.lift(event)}
  >
    <Stage/>
    <header>
      <Almanac/>
      <div class="corner"><Goal/><Menu/></div>
    </header>
    <footer>
      <Inspector/>
      if not showing.is_playing { <Keeper/> }
      <Bar/>
    </footer>
    <Overlays/>
    <dialog.ConfirmDialog/>
    <toasts.ToastList/>
    <tooltips.Tooltips/>
  </main>
}

view Overlays() {
  overlay = showing.overlay else return

  match overlay {
    :album => <Album
      photos={showing.game.album}
      can_look_back={saved.game.year > 1 and not showing.is_playing}
      on.close={showing.close_overlay()}
      on.look_back={showing.look_back()}
    />
    :help => <Help on.close={showing.close_overlay()} on.start_over={orders.ask_to_start_over()}/>
    :new_photo(photo) => <NewPhoto
      photo={photo}
      on.close={showing.close_overlay()}
      on.look_back={showing.look_back()}
    />
  }
}
