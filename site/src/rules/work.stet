// The jobs that the bridge's keepers can do in the dry season.
import json { Json }
import ./lattice { Gap, Side, ends_of, gap_count }
import ./network { Network, loses_nothing, others_stay_fed }
import ./root { Root, bamboo_seasons }
import ./season { touches_only_wood }

// Leading a root takes a day to lash the bamboo, and another to lay the root along it.
pub table Task | days: Int {
  lead         | 2
  twist        | 1
  stone        | 1
  bamboo       | 1
  clear        | 1
  cut          | 1
}

pub data Job { task: Task, gap: Gap }
pub Job is Json

pub table Refusal  | reason: Str {
  no_days          | "There aren't enough days left this year."
  taken            | "A root is already growing there."
  out_of_reach     | "A root has to sprout from a tree, or from living wood."
  no_root          | "There's no root there yet."
  still_reaching   | "That root is still on its way. Give it a year."
  nothing_to_twist | "That root has no loose tip to twist."
  nothing_to_meet  | "The wood that its tip met has been cut away."
  not_joined       | "A stone would slip off a loose root. Let it fuse first."
  fresh_bamboo     | "That bamboo is new."
  no_rot           | "That root is sound."
  feeds_others     | "Other roots live by that one, and would die without it. Cut them first."
}

// Cutting out rot takes a twentieth of the wood for each year that it has had.
const clearing_percent = 5

// Whether the bridge has a place for this job.
pub spec fn is_possible(network: Network, job: Job) -> Bool {
  ends = ends_of(job.gap)
  match (job.task, network.roots[job.gap]) {
    (:lead, none) => network.has_wood_at(ends.west) or network.has_wood_at(ends.east)
    (:twist, some(root)) => root.tip == :touching and network.has_wood_at(root.tip_spot(job.gap))
    (:stone, some(root)) => root.tip is :settled | :fused
    (:bamboo, some(root)) => root.bamboo < 12
    (:clear, some(root)) => root.rot > 0
    (:cut, some(_)) => others_stay_fed(network, job.gap)
    else => false
  }
}

// A job does its one thing to its own root. It changes no other root, and kills no other. Nor does
// it join roots or hurry them: it can only start one growing, or start a twist's count.
pub spec fn is_done(before: Network, job: Job, after: Network) -> Bool {
  is_as_asked = match (job.task, before.roots[job.gap], after.roots[job.gap]) {
    (:lead, none, some(worked_on)) => worked_on == Root {
      heading: worked_on.heading,
      tip: :reaching(0),
      wood: 2,
      rot: 0,
      bamboo: 12,
      has_stone: false,
    }
    (:twist, some(root), some(worked_on)) => worked_on == Root { ..root, tip: :twisted(0) }
    (:stone, some(root), some(worked_on)) => worked_on
      == Root { ..root, has_stone: not root.has_stone }
    (:bamboo, some(root), some(worked_on)) => worked_on == Root { ..root, bamboo: 12 }
    (:clear, some(root), some(worked_on)) => worked_on
        == Root { ..root, rot: 0, wood: worked_on.wood }
      and root.wood - worked_on.wood == root.wood * root.rot / 20
    (:cut, some(_), none) => true
    else => false
  }

  is_as_asked
    and every gap in 0..gap_count { gap == job.gap or after.roots[gap] == before.roots[gap] }
}

// The bridge once the job is done. A stone is laid if there's none, and otherwise lifted.
pub fn after_job(network: Network, job: Job) -> Network {
  claim succeeds == is_possible(network, job)
  claim if succeeds { is_done(network, job, result) }
  claim terminates
  claim never panics

  // Only a cut can leave a tip against nothing, so no twist in a save without one is refused for
  // it.
  claim if succeeds and job.task != :cut and touches_only_wood(network) {
    touches_only_wood(result)
  }

  var roots = copy network.roots
  roots[job.gap] = worked(network, job)
  if job.task != :cut {
    proof loses_nothing(network, roots)
  }

  Network.of(roots)
}

// Why the job can't be done, if it can't.
pub fn refusal_of(network: Network, job: Job) -> Refusal? {
  claim (result is none) == is_possible(network, job)

  _ = worked(network, job) catch refusal { return refusal }
  none
}

// What the job leaves in its gap.
fn worked(network: Network, job: Job) -> Root? {
  root = network.roots[job.gap] else {
    if job.task != :lead { fail Refusal.no_root }
    return Root { heading: heading_for(network, job.gap) else fail Refusal.out_of_reach }
  }

  match job.task {
    :lead => fail Refusal.taken
    :twist if root.tip is :reaching(_) => fail Refusal.still_reaching
    :twist if root.tip != :touching => fail Refusal.nothing_to_twist
    :twist if not network.has_wood_at_tip(job.gap) => fail Refusal.nothing_to_meet
    :twist => Root { ..root, tip: :twisted(0) }
    :stone if not root.is_joined() => fail Refusal.not_joined
    :stone => Root { ..root, has_stone: not root.has_stone }
    :bamboo if root.bamboo == bamboo_seasons => fail Refusal.fresh_bamboo
    :bamboo => Root { ..root, bamboo: bamboo_seasons }
    :clear if root.rot == 0 => fail Refusal.no_rot
    :clear => Root {
      ..root,
      rot: 0,
      wood: root.wood - root.wood * root.rot * clearing_percent / 100,
    }
    :cut if network.feeds_others(job.gap) => fail Refusal.feeds_others
    :cut => none
  }
}

// A new root sprouts from whichever end of its gap is closer to a tree.
pub fn heading_for(network: Network, gap: Gap) -> Side? {
  ends = ends_of(gap)
  match (network.steps_from_tree(ends.west), network.steps_from_tree(ends.east)) {
    (some(west), some(east)) => if west <= east { :east } else { :west }
    (some(_), none) => :east
    (none, some(_)) => :west
    (none, none) => none
  }
}
