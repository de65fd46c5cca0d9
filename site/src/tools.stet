// The bar along the bottom, with the tools, the days that are left and the way to pass the year.
import icons { Icon }
import ./orders { obey }
import ./rules/lattice { gaps_where }
import ./rules/work { Job, Task }
import ./saved
import ./showing
import ./tending

pub table label_of(task: Task) -> Str {
  :lead   => "Lead"
  :twist  => "Twist"
  :stone  => "Stone"
  :bamboo => "Bamboo"
  :clear  => "Clear rot"
  :cut    => "Cut"
}

pub table purpose_of(task: Task) -> Str {
  :lead   => "Lash a bamboo pole, and lead a young root along it."
  :twist  => "Twist a loose tip round the wood that it touches, so that they can fuse."
  :stone  => "Lay a stone to make a root thicken, or lift one off."
  :bamboo => "Put a fresh pole under a root, to hold it through the monsoon."
  :clear  => "Cut out rot before it spreads."
  :cut    => "Cut away one root, with its stone and its bamboo."
}

// These are written out, since the build looks for each class by its whole name.
table class_of(task: Task) -> Literal {
  :lead   => "tool-lead"
  :twist  => "tool-twist"
  :stone  => "tool-stone"
  :bamboo => "tool-bamboo"
  :clear  => "tool-clear"
  :cut    => "tool-cut"
}

pub fn key_of(task: Task) -> Text { "{Int(task) + 1}" }

pub view Bar() {
  <div class="panel bar"><Tools/><YearControls/></div>
}

view Tools() {
  <div class="tools" role="group" aria-label="Tools">
    for task in Task.all { <Tool task={task}/> }
    <PropUp/>
  </div>
}

view PropUp() {
  <button
    class="plain tool prop-up"
    aria-label="Prop up"
    data-tip="Put fresh bamboo under the most pressing root that it would save."
    data-tip-keys="p"
    disabled={not tending.can_prop_up}
    on.click={tending.prop_up()}
    on.keydown.enter={if event.repeat { event.prevent_default() }}
  >
    <Icon name={icons.arrow_up_to_line}/>
    <span>"Prop up"</span>
    <small>{Task.bamboo.days.with_noun("day", "days")}</small>
  </button>
}

view Tool(task: Task) {
  // Loose tips and rot are easy to miss, so their tools count them.
  live waiting = if task is :twist | :clear {
    gaps_where(gap => work.refusal_of(showing.game.bridge, Job { task, gap }) is none).size
  } else {
    0
  }

  <button
    class="plain tool {class_of(task)}"
    aria-label={label_of(task)}
    aria-pressed={tending.tool == task}
    data-tip={purpose_of(task)}
    data-tip-keys={key_of(task)}
    on.click={tending.take_up(task)}
  >
    <ToolIcon task={task}/>
    <span>{label_of(task)}</span>
    <small>{task.days.with_noun("day", "days")}</small>
    if @waiting > 0 { <b class="waiting">{@waiting}</b> }
  </button>
}

pub view ToolIcon(task: Task) {
  match task {
    :lead => <Icon name={icons.sprout}/>
    :twist => <Icon name={icons.dna}/>
    :stone => <Icon name={icons.weight}/>
    :bamboo => <Icon name={icons.fence}/>
    :clear => <Icon name={icons.scissors}/>
    :cut => <Icon name={icons.axe}/>
  }
}

view YearControls() {
  <div class="year-controls">
    <Days/>
    <button
      class="ghost icon"
      aria-label="Undo"
      data-tip="Undo"
      disabled={showing.is_playing or not saved.can_undo}
      on.click={obey(:undo)}
    >
      <Icon name={icons.undo_2}/>
    </button>
    <button class="primary move-on" on.click={obey(:move_on)}>
      if showing.is_playing { "Skip ahead" } else { "Let the year pass" }
    </button>
  </div>
}

view Days() {
  <div class="days">
    <span>"{showing.game.days_left.with_noun("day", "days")} left"</span>
    <span class="suns" aria-hidden="true">
      for day in 0..showing.game.days_a_year() {
        <i class.spent={day >= showing.game.days_left}></i>
      }
    </span>
  </div>
}
