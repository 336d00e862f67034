// The fleece, spread on a slatted table with its neck at the top.
import browser
import ../shearing { Shearing }
import ../spread { Laid }
import ./point { Point }
import ./shapes { Pen, disc, line, puff }
import ./stage { tuft_width }
import ./tufts

// Each word is stitched in a yarn of its own.
const yarns: List<Str> = [
  "#ffd966", "#a9d8f5", "#f8b9b0", "#b8e2a2", "#d9c2f2", "#ffc891", "#9fe0d3",
]

const slats: List<Str> = ["#a9784b", "#b18152", "#a27246"]

const row_height = 87.0

// A small fleece isn't blown up to fill the table, or it wouldn't be seen to grow.
const least_extent = Point { x: 700.0, y: 520.0 }

data Lock { center: Point, letter: u8, seed: Int }

pub type Fleece { words: List<List<Lock>>, middle: Point, extent: Point }

pub fn Fleece.new(shearing: Shearing) -> Fleece {
  words = spread.flat(shearing.coat).map(stroke => stroke.map(laid => lock_of(laid, shearing)))
  centers = words.flat_map(word => word.map(lock => lock.center))
  (xs, ys) = (centers.map(center => center.x), centers.map(center => center.y))
  low = Point(xs.min() else 0.0, ys.min() else 0.0)
  high = Point(xs.max() else 0.0, ys.max() else 0.0)
  Fleece { words, middle: low.toward(high, 0.5), extent: high - low + Point(170.0, 170.0) }
}

fn lock_of(laid: Laid, shearing: Shearing) -> Lock {
  center = Point(-F64(laid.spot.row) * row_height, F64(laid.spot.half_steps()) * tuft_width / 2.0)
  Lock { center, letter: shearing.letters[laid.tuft], seed: laid.tuft }
}

pub fn draw_table(pen: Pen, size: Point) {
  pen.fill_style = "#6b492c"
  pen.fill_rect(0, 0, size.x, size.y)
  width = size.x / 13.0
  for slat in 0..13 {
    pen.fill_style = slats[slat % slats.size]
    pen.fill_rect((F64(slat) + 0.04) * width, 0, 0.92 * width, size.y)
  }
}

// Fits the fleece into a box. `unrolled` goes from 0, for a tight roll, to 1.
pub fn Fleece.draw(self, pen: Pen, center: Point, room: Point, unrolled: F64 = 1.0) {
  scale = min(room.x / max(@extent.x, least_extent.x), room.y / max(@extent.y, least_extent.y))
  pen.save()
  pen.translate(center.x, center.y)
  pen.scale(scale * (0.1 + 0.9 * unrolled), scale)
  pen.translate(-@middle.x, -@middle.y)

  locks = @words.flat_map(word => word)
  fringe = Point(68.0, 68.0)
  for lock in locks {
    puff(pen, lock.center + Point(7.0, 14.0), fringe, "#6b492c", seed: lock.seed)
  }

  for lock in locks { puff(pen, lock.center, fringe, "#efe4cd", seed: lock.seed) }
  for lock in locks {
    puff(pen, lock.center, Point(54.0, 54.0), "#fffaf0", seed: lock.seed + 1)
  }

  for index, word in @words {
    line(pen, word.map(lock => lock.center), 58.0, yarns[index % yarns.size])
    disc(pen, word[0].center, 42.0, yarns[index % yarns.size])
  }

  for lock in locks { tufts.draw_letter(pen, lock.center, lock.letter) }
  pen.restore()
}
