// What the page's buttons and keys can ask for.
import widgets/shortcuts { Command }
import ./rules/lattice { Side }
import ./rules/work { Task }
import ./showing { Overlay }
import ./tending
import ./tools

pub type Order = take_up(Task) | step_to(Side) | undo | move_on | open(Overlay)

fn command_for(task: Task) -> Command<Order> {
  Command { id: :take_up(task), label: tools.label_of(task), keys: tools.key_of(task) }
}

pub live commands = Task.all.map(command_for) + [
  Command { id: Order.step_to(:west), label: "Choose the next place to the west", keys: "left" },
  Command { id: Order.step_to(:east), label: "Choose the next place to the east", keys: "right" },
  Command { id: Order.undo, label: "Undo", keys: "mod+z" },
  Command { id: Order.move_on, label: "Let the year pass, or skip ahead", keys: "n" },
  Command { id: Order.open(:album), label: "Open the album", keys: "a" },
]

pub fn obey(order: Order) {
  match order {
    :take_up(task) => tending.take_up(task)
    :step_to(side) => {
      Window.focus("gorge")
      tending.step_to(side)
    }
    :undo => tending.undo()
    :move_on if showing.is_playing => showing.skip_ahead()
    :move_on => {
      tending.forget_refusal()
      showing.pass_year()
    }
    :open(overlay) => showing.open(overlay)
  }
}
