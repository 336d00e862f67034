// The last picture: the fleece is thrown open, and a rosette is pinned beside it.
import browser
import ../coat { Coat }
import ../grade { Grade }
import ./fleece { Fleece, draw_table }
import ./point { Point }
import ./shapes { Pen, disc, ink, label, line, outline, oval, puff, scatter }
import ./tufts { Dye }

// By then everything has stopped moving.
pub const duration = 6.0

const confetti: List<Str> = ["#e4684f", "#f6c744", "#7cc47f", "#4f93c4"]

table ribbon(awarded: Grade) -> (Str, Str) {
  :whole    => ("#f6c744", "#d39a12")
  :champion => ("#4f8fd6", "#2c62a3")
  :fine     => ("#e4584a", "#ad3327")
  :fair     => ("#62b266", "#3a8140")
  :ragged   => ("#b4ada4", "#827a71")
}

pub fn draw(pen: Pen, size: Point, fleece: Fleece, coat: Coat, seconds: F64) {
  // The rosette and the scraps share a strip down the right.
  strip = min(size.x * 0.2, size.y * 0.34)
  room = size - Point(strip, 0.0)
  draw_table(pen, size)
  fleece.draw(pen, room / 2.0, room * 0.97, unrolled: eased(seconds / 1.1))
  draw_scraps(pen, Point(size.x - strip * 0.55, size.y), strip / 5.5, coat.count(:scrap))

  pen.save()
  pen.translate(size.x - strip * 0.55, strip * 0.6)
  scale = strip / 230.0 * eased((seconds - 1.0) / 0.5)
  pen.scale(scale, scale)
  draw_rosette(pen, coat)
  pen.restore()

  if grade.of(coat) == :whole { draw_confetti(pen, size, seconds - 1.0) }
}

fn eased(share: F64) -> F64 { 1.0 - (1.0 - share.clamp(0.0, 1.0)).powi(3) }

fn draw_scraps(pen: Pen, foot: Point, spacing: F64, count: Int) {
  for scrap in 0..count {
    (row, column) = (scrap / 4, scrap % 4)
    offset = Point(F64(column) - 1.7 + 0.4 * scatter(scrap), -1.0 - 0.6 * F64(row))
    puff(pen, foot + offset * spacing, Point(0.6, 0.45) * spacing, Dye.scrap.fill, seed: scrap)
    outline(pen, 1.5, "#6f6054")
  }
}

fn draw_rosette(pen: Pen, coat: Coat) {
  (light, dark) = ribbon(grade.of(coat))
  for side in [-1.0, 1.0] {
    tail = [Point {}, Point(side * 45.0, 185.0)]
    line(pen, tail, 50.0, dark)
    line(pen, tail, 26.0, light)
  }

  puff(pen, Point {}, Point(98.0, 98.0), dark, scallops: 20)
  puff(pen, Point {}, Point(82.0, 82.0), light, seed: 1, scallops: 20)
  disc(pen, Point {}, 60.0, "#fffaf0")
  label(pen, "{grade.percent(coat)}%", Point {}, 34, ink)
}

fn draw_confetti(pen: Pen, size: Point, seconds: F64) {
  for piece in 0..70 {
    sway = seconds * 5.0 + F64(piece)
    fallen = seconds * (0.45 + 0.3 * scatter(piece + 70)) - scatter(piece + 140) - 0.05
    center = Point(scatter(piece) * size.x + 12.0 * sway.sin(), fallen * size.y)
    oval(pen, center, Point(7.0, 3.5), confetti[piece % confetti.size], tilt: sway)
  }
}
