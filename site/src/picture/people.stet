// One villager, who faces east. The figure is drawn with its feet at the origin.
import browser
import math { pi }
import ../story
import ./brush { Pen, dot, line, oval, shape }
import ./geometry { Point, at, smoothed }

pub type Burden = nothing | greens | oranges | drum | pipe | parasol | crown | stick

pub data Person {
  cloth: Text,
  shawl: Text,
  size: F64 = 1.0,
  burden: Burden = :nothing,
  has_turban: Bool = false,
  is_gray: Bool = false,
}

const stature = 1.12
const skin = "#b67b52"
const wicker = "#d9b36a"

// `stride` is an angle, which goes round once in every two steps.
pub fn paint_person(pen: Pen, person: Person, feet: Point, stride: F64) {
  pen.save()
  pen.translate(feet.x, feet.y - stride.sin().abs() * 1.2)
  pen.scale(person.size * stature, person.size * stature)
  for swing in [stride.sin(), -stride.sin()] {
    line(pen, [at(0.0, -20.0), at(swing * 6.5, -1.0), at(swing * 6.5 + 3.0, -1.0)], "#7c4f33", 3.2)
  }

  if person.burden is :greens | :oranges { pen.rotate(0.12) }
  paint_body(pen, person)
  paint_head(pen, person)
  paint_burden(pen, person.burden, stride)
  pen.restore()
}

fn paint_body(pen: Pen, person: Person) {
  hem = if person.has_turban { -16.0 } else { -9.0 }
  shape(pen, [at(-4.0, -43.0), at(4.0, -43.0), at(8.0, hem), at(-8.5, hem)], person.cloth)
  brush.ink(pen, "rgb(30 20 14 / 0.5)", 1.0)
  line(pen, [at(-7.4, hem - 2.5), at(7.0, hem - 2.5)], person.shawl, 1.6)
  shape(pen, [at(-5.5, -44.0), at(5.5, -44.0), at(6.0, -36.0), at(-9.5, -22.0)], person.shawl)
}

fn paint_head(pen: Pen, person: Person) {
  hair = if person.is_gray { "#dcdad2" } else { "#231a17" }
  dot(pen, at(-0.2, -50.5), 6.0, hair)
  dot(pen, at(1.6, -49.0), 4.8, skin)
  if person.has_turban {
    oval(pen, at(0.3, -54.5), 14.0, 7.5, "#f6ecd0", angle: -0.15)
  } else {
    dot(pen, at(-6.2, -49.0), 3.0, hair)
  }
}

fn paint_burden(pen: Pen, burden: Burden, stride: F64) {
  match burden {
    :greens | :oranges => paint_basket(pen, burden)
    :drum => {
      oval(pen, at(9.0, -26.0), 17.0, 12.0, "#7a3b22")
      oval(pen, at(16.0, -26.0), 4.0, 11.0, "#f3e3bd")
    }
    :pipe => brush.ribbon(
      pen,
      [at(6.0, -47.0), at(16.0, -50.0), at(23.0, -53.0)],
      "#c98f2e",
      t => 1.6 + t * t * 6.0,
    )
    :parasol => {
      line(pen, [at(8.0, -30.0), at(17.0, -72.0)], "#5c3d22", 1.4)
      shape(pen, smoothed([at(-3.0, -73.0), at(19.0, -90.0), at(37.0, -64.0)]), "#d6402f")
    }
    :crown => {
      shape(
        pen,
        [at(-4.5, -55.0), at(-6.0, -64.0), at(0.0, -60.0), at(6.0, -64.0), at(4.5, -55.0)],
        "#f4f6fa",
      )
      dot(pen, at(-6.0, -57.0), 2.6, "#e8492f")
    }
    :stick => line(pen, [at(10.0, -34.0), at(13.0, 0.0)], "#5c3d22", 1.8)
    :nothing => {}
  }

  hand = match burden {
    :nothing | :crown => at(-stride.sin() * 5.0 + 1.0, -25.0)
    :greens | :oranges | :pipe => at(9.0, -46.0)
    :drum | :parasol | :stick => at(10.0, -32.0)
  }

  line(pen, [at(1.0, -39.0), at(4.0, -33.0), hand], skin, 2.6)
}

// A khoh is a cone of woven bamboo, which hangs from a strap across the forehead.
fn paint_basket(pen: Pen, burden: Burden) {
  for i in 0..5 {
    heap = at(-21.0 + F64(i) * 3.6, -49.0 - F64(i % 2) * 3.5)
    if burden == :oranges {
      dot(pen, heap, 3.0, "#f58a1f")
    } else {
      brush.leaf(pen, heap, -pi * 0.75 + F64(i) * 0.3, 11.0, "#6fb843")
    }
  }

  shape(pen, [at(-24.0, -48.0), at(-5.0, -48.0), at(-8.0, -17.0), at(-11.0, -17.0)], wicker)
  brush.ink(pen, "#7d5a28", 1.0)
  for y in [-42.0, -35.0, -28.0] {
    line(pen, [at(-24.0 + (y + 48.0) * 0.42, y), at(-6.0, y)], "#a37c3a", 1.0)
  }

  line(pen, [at(-14.0, -40.0), at(3.0, -55.0)], wicker, 1.4)
}

const keeper_cloths: List<Text> = ["#a8342c", "#2f6fa8", "#c9822a", "#6a4a9c"]

// The keeper watches from the east landing, and goes gray before she hands the bridge down.
pub fn paint_keeper(pen: Pen, year: Int) {
  is_gray = story.generation_in(year + 4) > story.generation_in(year)
  keeper = Person {
    cloth: keeper_cloths[(story.generation_in(year) - 1) % keeper_cloths.size],
    shawl: "#f6ecd0",
    burden: if is_gray { :stick } else { :nothing },
    is_gray,
  }

  pen.save()
  pen.scale(-1, 1)
  paint_person(pen, keeper, at(-424.0, -6.0), 0.3)
  pen.restore()
}
