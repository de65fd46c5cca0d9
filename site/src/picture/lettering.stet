// The words and figures on the canvas. They go through a port, so that a test can read them back.
import browser
import ./brush { Pen }
import ./geometry { Point }

pub port Lettering {
  write(pen: Pen, text: Str, center: Point, size: F64, color: Str)
}

pub data BoldLettering {}

pub BoldLettering is Lettering {
  fn write(self, pen: Pen, text: Str, center: Point, size: F64, color: Str) {
    pen.font = "700 {size}px system-ui, sans-serif"
    pen.text_align = :center
    pen.text_baseline = :middle
    pen.fill_style = color
    pen.fill_text(text, center.x, center.y + size / 22.0)
  }
}
