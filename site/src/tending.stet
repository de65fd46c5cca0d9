// The tool in hand, and what happens when it's used.
import ./fingers
import ./outlook
import ./picture/geometry { Point }
import ./picture/picking
import ./rules/lattice { Gap, Side, gaps_where }
import ./rules/work { Job, Refusal, Task }
import ./saved
import ./showing
import ./sounds

pub var tool = Task.lead

// The gap that's under the pointer, or that the arrow keys have got to.
pub var chosen: Gap? = none

// Where the pointer is, if it was the pointer that chose.
var pointer: Point? = none

// Why the last job that was tried couldn't be done.
pub var refusal: Refusal? = none

pub live targets = gaps_where(gap => saved.game.refusal_of(Job { task: @tool, gap }) is none)

pub fn take_up(task: Task) {
  @tool = task
  @refusal = none

  // What's lit has to be what a click would cut, even before the pointer moves.
  if task == :cut and @pointer is some(point) { point_at(point) }
}

// The other tools lean toward where they can be used, but a cut mustn't stray to a neighbor.
pub fn point_at(point: Point) {
  @pointer = point
  @chosen = if @tool == :cut {
    picking.nearest_gap(point)
  } else {
    picking.gap_near(point, @targets)
  }
}

// A panel may come or go under a resting mouse, which mustn't undo what the keys chose.
pub fn look_away() {
  if @pointer is not none { (@chosen, @pointer) = (none, none) }
}

pub fn step_to(side: Side) { step_among(@targets, side) }

// This stops where the tool can't be used too, so that any root's note can be read.
pub fn look_to(side: Side) { step_among(gaps_where(_ => true), side) }

fn step_among(gaps: [Gap], side: Side) {
  @chosen = picking.next_target(@chosen, gaps, side)
  @pointer = none
}

pub fn work_on_chosen() {
  if @chosen is some(gap) { try_job(Job { task: @tool, gap }) }
}

pub live can_prop_up = outlook.prop is not none and not showing.is_playing

pub fn prop_up() {
  if outlook.prop is some(prop) { try_job(Job { task: :bamboo, gap: prop.gap }) }
}

fn try_job(job: Job) {
  if showing.is_playing or fingers.is_pinching { return }
  @refusal = saved.game.refusal_of(job)
  if @refusal is not none or not saved.add_job(job) { return }

  // The notes climb from the west bank to the east.
  sounds.pluck(lattice.column_of(lattice.ends_of(job.gap).west) / 2)
}

// A drag passes over what doesn't need the tool, and never lifts a stone or cuts a root.
pub fn drag_over(gap: Gap) {
  would_lift = @tool == :stone and saved.game.bridge.roots[gap]?.has_stone == true
  is_needed = work.refusal_of(saved.game.bridge, Job { task: @tool, gap }) is none
  if is_needed and not would_lift and @tool != :cut { try_job(Job { task: @tool, gap }) }
}

pub fn forget_refusal() { @refusal = none }

pub fn undo() {
  if showing.is_playing { return }
  @refusal = none
  saved.undo_job()
}
