// What the page's buttons and keys can ask for.
import widgets/dialog
import widgets/shortcuts { Command }
import ./rules/lattice { Side }
import ./rules/work { Task }
import ./saved
import ./showing { Overlay }
import ./tending
import ./tools

pub type Order =
  | take_up(Task)
  | step_to(Side)
  | look_to(Side)
  | prop_up
  | undo
  | move_on
  | open(Overlay)

fn command_for(task: Task) -> Command<Order> {
  Command { id: :take_up(task), label: tools.label_of(task), keys: tools.key_of(task) }
}

pub live commands = Task.all.map(command_for) + [
  Command { id: Order.step_to(:west), label: "Choose the next place to the west", keys: "left" },
  Command { id: Order.step_to(:east), label: "Choose the next place to the east", keys: "right" },
  Command { id: Order.look_to(:west), label: "Look at each place, westward", keys: "shift+left" },
  Command { id: Order.look_to(:east), label: "Look at each place, eastward", keys: "shift+right" },
  Command { id: Order.prop_up, label: "Prop up the most pressing root", keys: "p" },
  Command { id: Order.undo, label: "Undo", keys: "mod+z" },
  Command { id: Order.move_on, label: "Let the year pass, or skip ahead", keys: "n" },
  Command { id: Order.open(:album), label: "Open the album", keys: "a" },
  Command { id: Order.open(:help), label: "How to play", keys: "?" },
]

pub fn obey(order: Order) {
  match order {
    :take_up(task) => tending.take_up(task)
    :step_to(side) => {
      Window.focus("gorge")
      tending.step_to(side)
    }
    :look_to(side) => {
      Window.focus("gorge")
      tending.look_to(side)
    }
    :prop_up => tending.prop_up()
    :undo => tending.undo()
    :move_on if showing.is_playing => showing.skip_ahead()
    :move_on => {
      tending.forget_refusal()
      showing.pass_year()
    }
    :open(overlay) => showing.open(overlay)
  }
}

pub action ask_to_start_over() {
  skip if running

  detail = "This bridge and its album will be gone, and the new gorge will have its own weather."
  if await dialog.confirm(
    "Leave this bridge?",
    detail: detail,
    accept: "Start again",
    decline: "Stay",
    is_destructive: true,
  ) {
    showing.clear()
    tending.take_up(:lead)
    saved.start_over()
  }
}
