// One tuft of wool, with its letter.
import browser
import ./point { Point }
import ./shapes { Pen, ink, is_in_puff, label, outline, puff }

pub table Dye | fill: Str | border: Str {
  natural     | "#fffaf0" | "#d9cbb0"
  shaded      | "#efe4cd" | "#d3c4a6"
  edge        | "#cfe7fa" | "#5f9fd1"
  traced      | "#e6d6f7" | "#9670c4"
  word        | "#c5ebb4" | "#4f9a45"
  on_card     | "#ffdf75" | "#d39a12"
  scrap       | "#b9aa9c" | "#b23b2a"
  hinted      | "#ffb877" | "#d9691b"
}

const radius = 50.0
const border_width = 3.5

// `height` is 1 for a tuft that's face on, and less for one that curves away.
pub fn draw_wool(pen: Pen, center: Point, dye: Dye, seed: Int, height: F64 = 1.0) {
  puff(pen, center, Point(radius, radius * height), dye.fill, seed: seed)
  outline(pen, border_width, dye.border)
}

// Whether a point is on what `draw_wool` draws, border and all.
pub fn is_on_wool(point: Point, center: Point, seed: Int, height: F64) -> Bool {
  // Half the border lies outside the puff, and it fills a little more of each dip.
  margin = 0.7 * border_width
  is_in_puff(point, center, Point(radius + margin, radius * height + margin), seed)
}

pub fn draw_letter(pen: Pen, center: Point, letter: u8, height: F64 = 1.0) {
  pen.save()
  pen.translate(center.x, center.y)
  pen.scale(1, height)
  label(pen, "{Char(letter)}".upper_ascii(), Point {}, 50, ink)
  pen.restore()
}
