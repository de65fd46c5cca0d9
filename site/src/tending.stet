// The tool in hand, and what happens when it's used.
import ./fingers
import ./outlook
import ./picture/geometry { Point }
import ./picture/picking
import ./rules/lattice { Gap, Side, gaps_where }
import ./rules/work { Job, Refusal, Task }
import ./saved
import ./showing
import ./sounds

// How a tool answers the pointer.
// - One that leans prefers a place where it can be used to one that's slightly nearer.
// - One that aims at once chooses again as it's taken up, before the pointer has moved.
// - One that drags works on each place that a drag passes.
table Handling | leans: Bool | aims_at_once: Bool | drags: Bool {
  forgiving    | true        | false              | true
  exact        | false       | true               | false
}

// A cut must take only the root that's lit, and never stray to a neighbor.
table handling_of(task: Task) -> Handling {
  :cut => :exact
  else => :forgiving
}

pub var tool = Task.lead
live handling = handling_of(@tool)

// The gap that's under the pointer, or that the arrow keys have got to.
pub var chosen: Gap? = none

// Where the pointer is, if it was the pointer that chose.
var pointer: Point? = none

// Why the last job that was tried couldn't be done.
pub var refusal: Refusal? = none

pub live targets = gaps_where(gap => saved.game.refusal_of(Job { task: @tool, gap }) is none)

pub fn take_up(task: Task) {
  @tool = task
  @refusal = none
  if @handling.aims_at_once and @pointer is some(point) { point_at(point) }
}

pub fn point_at(point: Point) {
  @pointer = point
  @chosen = if @handling.leans {
    picking.pick_leaning(point, @targets)
  } else {
    picking.pick_by_line(point)
  }
}

// A panel may come or go under a resting mouse, which mustn't undo what the keys chose.
pub fn look_away() {
  if @pointer is not none { (@chosen, @pointer) = (none, none) }
}

pub fn step_to(side: Side) { step_among(@targets, side) }

// This stops where the tool can't be used too, so that any root's note can be read.
pub fn look_to(side: Side) { step_among(gaps_where(_ => true), side) }

fn step_among(gaps: [Gap], side: Side) {
  @chosen = picking.next_target(@chosen, gaps, side)
  @pointer = none
}

pub fn work_on_chosen() {
  if @chosen is some(gap) { try_job(Job { task: @tool, gap }) }
}

pub live can_prop_up = outlook.prop is not none and not showing.is_playing

pub fn prop_up() {
  if outlook.prop is some(prop) { try_job(Job { task: :bamboo, gap: prop.gap }) }
}

fn try_job(job: Job) {
  if showing.is_playing or fingers.is_pinching { return }
  @refusal = saved.game.refusal_of(job)
  if @refusal is not none or not saved.add_job(job) { return }

  // The notes climb from the west bank to the east.
  sounds.pluck(lattice.column_of(lattice.ends_of(job.gap).west) / 2)
}

// A drag passes over what doesn't need the tool, and never lifts a stone.
pub fn drag_over(gap: Gap) {
  if not @handling.drags { return }
  would_lift = @tool == :stone and saved.game.bridge.roots[gap]?.has_stone == true
  is_needed = work.refusal_of(saved.game.bridge, Job { task: @tool, gap }) is none
  if is_needed and not would_lift { try_job(Job { task: @tool, gap }) }
}

pub fn forget_refusal() { @refusal = none }

pub fn undo() {
  if showing.is_playing { return }
  @refusal = none
  saved.undo_job()
}
