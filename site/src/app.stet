import icons { Icon }
import widgets/shortcuts { Command }
import widgets/tooltips
import ./almanac { Almanac }
import ./goal { Goal }
import ./rules/lattice { Side }
import ./rules/work { Task }
import ./saved
import ./showing
import ./stage { Stage }
import ./tending
import ./tools { Days, Tools }

type Order = take_up(Task) | step_to(Side) | undo | move_on

live commands = Task.all.map(task => Command {
  id: Order.take_up(task),
  label: tools.label_of(task),
  keys: tools.key_of(task),
})
  + [
    Command { id: Order.step_to(:west), label: "Choose the next place to the west", keys: "left" },
    Command { id: Order.step_to(:east), label: "Choose the next place to the east", keys: "right" },
    Command { id: Order.undo, label: "Undo", keys: "mod+z" },
    Command { id: Order.move_on, label: "Let the year pass, or skip ahead", keys: "n" },
  ]

fn obey(order: Order) {
  match order {
    :take_up(task) => tending.take_up(task)
    :step_to(side) => {
      Window.focus("gorge")
      tending.step_to(side)
    }
    :undo => tending.undo()
    :move_on if showing.is_playing => showing.skip_ahead()
    :move_on => {
      tending.forget_refusal()
      showing.pass_year()
    }
  }
}

view Page() {
  var listener = shortcuts.Listener()

  <main
    class="game dark"
    on.keydown={
      if not event.repeat and @listener.press(event, @commands) is some(order) { obey(order) }
    }
  >
    <Stage/>
    <header><Almanac/><Goal/></header>
    <footer>
      if tending.refusal is some(refusal) {
        <p class="panel refusal" role="alert">{refusal.reason}</p>
      }
      <div class="panel bar">
        <Tools/>
        <div class="year-controls">
          <Days/>
          <button
            class="ghost icon"
            aria-label="Undo"
            data-tip="Undo"
            disabled={not saved.can_undo}
            on.click={obey(:undo)}
          >
            <Icon name={icons.undo_2}/>
          </button>
          <button class="primary move-on" on.click={obey(:move_on)}>
            if showing.is_playing { "Skip ahead" } else { "Let the year pass" }
          </button>
        </div>
      </div>
    </footer>
    <tooltips.Tooltips/>
  </main>
}
