// A party on its way over. It can only be drawn from a Crossing, and keeps to that crossing's
// trail.
import browser
import ../rules/crossing { Crossing, Party }
import ../rules/lattice { ends_of }
import ./brush { Pen }
import ./geometry { Point, at, mix }
import ./layout
import ./people { Person }

const girl = Person { cloth: "#e2483a", shawl: "#ffd76a", size: 0.72 }
const boy = Person { cloth: "#3f7fc4", shawl: "#f6ecd0", size: 0.68 }
const picker = Person { cloth: "#8d3f8f", shawl: "#f0dfb2", burden: :greens }
const porter = Person { cloth: "#f0e6cc", shawl: "#b8362c", burden: :oranges, has_turban: true }
const grower = Person { cloth: "#2f6fa8", shawl: "#f2c14e", burden: :oranges }
const piper = Person { cloth: "#f0e6cc", shawl: "#2b2b3c", burden: :pipe, has_turban: true }
const drummer = Person { ..piper, burden: :drum }
const bride = Person { cloth: "#f4b62e", shawl: "#c22f2a", burden: :crown }
const groom = Person { cloth: "#7d1f2e", shawl: "#f4b62e", has_turban: true, size: 1.04 }
const sister = Person { cloth: "#e86f8a", shawl: "#fff3d6", burden: :parasol }

const elder = Person {
  cloth: "#4c5a86",
  shawl: "#e9e2cf",
  burden: :stick,
  is_gray: true,
  size: 0.92,
}

// The first of them leads the way.
fn members_of(party: Party) -> List<Person> {
  match party {
    :child => [girl]
    :basket => [picker]
    :harvest => [porter, grower]
    :wedding => [piper, drummer, groom, bride, sister, elder]
    :village => [girl, boy, piper, drummer, elder, bride, sister, groom, boy, picker, porter, girl]
  }
}

const spacing = 46.0

// People come into view this far out along the west bank, and go out of it as far along the east.
const bank_reach = 560.0

// `share` is how much of the walk is done, so the party is in the middle of the bridge at a half.
pub data Procession { crossing: Crossing, share: F64 }

// How far the leader goes while the whole party crosses.
pub fn walk_length(party: Party) -> F64 {
  bank_reach * 2.0 + F64(members_of(party).size - 1) * spacing
}

pub fn Procession.paint(self, pen: Pen) {
  (path, members) = (footpath(@crossing), members_of(@crossing.party))
  length = length_of(path)
  leader = mix(0.0, length + F64(members.size - 1) * spacing, @share)
  for i, person in members {
    walked = leader - F64(i) * spacing
    feet = point_along(path, walked) else continue
    pen.global_alpha = (min(walked, length - walked) / 40.0).clamp(0.0, 1.0)
    people.paint_person(pen, person, feet, walked / 9.0 / person.size)
  }

  pen.global_alpha = 1.0
}

fn footpath(crossing: Crossing) -> List<Point> {
  var path: List<Point> = [at(-bank_reach, 0.0), at(-440.0, -6.0)]
  for i, gap in crossing.trail.gaps {
    heading: lattice.Side = if crossing.trail.spots[i] == ends_of(gap).west { :east } else { :west }
    root = crossing.bridge.roots[gap] else panic("a crossing's trail is all roots")
    lift = at(0.0, layout.root_radius(F64(root.wood)))
    for t in [0.1, 0.5, 0.9] { path.push(layout.root_curve(gap, heading).point(t) - lift) }
  }

  path + [at(440.0, -6.0), at(bank_reach, 0.0)]
}

fn length_of(path: [Point]) -> F64 {
  var length = 0.0
  for i in 1..path.size { length += (path[i] - path[i - 1]).length() }
  length
}

// Returns none before the path's start and after its end.
fn point_along(path: [Point], distance: F64) -> Point? {
  if distance < 0.0 { return none }
  var left = distance
  for i in 1..path.size {
    step = (path[i] - path[i - 1]).length()
    if left < step { return path[i - 1].toward(path[i], left / step) }
    left -= step
  }

  none
}
