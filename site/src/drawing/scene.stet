// The whole picture of a sheep being shorn.
import browser
import ../grid { Tuft }
import ../prospect { Prospect }
import ../shearing { Shearing }
import ../tag { Breed }
import ./animal
import ./cutting
import ./motion { Motion }
import ./pasture
import ./point { Point }
import ./shapes { Pen, curve, line, puff }
import ./stage { Stage }
import ./tufts { Dye }

pub data Scene {
  breed: Breed,
  shearing: Shearing,
  edge: List<Tuft>,
  traced: List<Tuft>,
  prospect: Prospect,
  hinted: Tuft?,
  fresh_scraps: List<Tuft>,
}

pub fn Scene.draw(self, pen: Pen, stage: Stage, motion: Motion) {
  pasture.draw(pen, stage, motion.seconds)
  pen.translate(stage.origin().x, stage.origin().y)
  pen.scale(stage.scale(), stage.scale())

  animal.draw_body(pen, stage, motion.seconds)
  animal.draw_head(pen, stage, @breed, @shearing.temper(), @gaze(stage), motion.seconds)
  @draw_coat(pen, stage)

  scraps = @shearing.coat.tufts(:scrap)
  cutting.draw_scraps(pen, stage, scraps, @fresh_scraps, motion.seconds_since_cut)
  cutting.draw_last_cut(pen, stage, @shearing, motion.seconds_since_cut)
}

// The sheep keeps an eye on the tuft that's about to be cut, whichever way up its head is.
fn Scene.gaze(self, stage: Stage) -> Point {
  tuft = @traced.last() else return Point(0.3, 0.1)
  center = stage.center(tuft)
  angle = center.y.atan2(center.x + stage.half_length() + 100.0) - stage.turn()
  Point(angle.cos(), angle.sin())
}

fn Scene.draw_coat(self, pen: Pen, stage: Stage) {
  drawn = stage.drawn_tufts()
  woolly = drawn.filter(tuft => @shearing.coat.is_uncut(tuft))

  for tuft in drawn { draw_stubble(pen, stage.center(tuft) * 0.9) }
  for tuft in woolly { draw_undercoat(pen, stage, tuft) }
  for tuft in woolly {
    tufts.draw_wool(pen, stage.center(tuft), @dye_of(tuft), tuft, height: stage.height_of(tuft))
  }

  pen.global_alpha = 0.4
  line(pen, @traced.map(tuft => stage.center(tuft)), 13.0, @trace_dye().border)
  for tuft in woolly { @draw_letter(pen, stage, tuft) }
  pen.global_alpha = 1
}

// A letter fades as it rolls out of the five rows in view.
fn Scene.draw_letter(self, pen: Pen, stage: Stage, tuft: Tuft) {
  pen.global_alpha = (5.5 - 2.0 * stage.rows_from_middle(tuft).abs()).clamp(0.0, 1.0)
  letter = @shearing.letters[tuft]
  tufts.draw_letter(pen, stage.center(tuft), letter, height: stage.height_of(tuft))
}

// The undercoat fills the gaps between tufts, and the notch at the end of each row.
fn draw_undercoat(pen: Pen, stage: Stage, tuft: Tuft) {
  half_steps = stage.grid.spot(tuft).half_steps()
  outward = if half_steps == 1 {
    -1.0
  } else if half_steps == 2 * stage.grid.columns - 2 {
    1.0
  } else {
    0.0
  }

  notch = outward * 22.0 * stage.facing(tuft).powi(3)
  radii = Point(64.0 + notch.abs(), 66.0 * stage.height_of(tuft))
  puff(pen, stage.center(tuft) + Point(notch, 0.0), radii, "#e6d9bf", seed: tuft + 1)
}

fn Scene.dye_of(self, tuft: Tuft) -> Dye {
  if @traced.has(tuft) { return @trace_dye() }
  if @prospect.stranded.has(tuft) { return :scrap }
  if @hinted == tuft { return :hinted }
  if not @shearing.is_in_view(tuft) { return :shaded }
  if @edge.has(tuft) { :edge } else { :natural }
}

fn Scene.trace_dye(self) -> Dye {
  if not @prospect.can_cut() { :traced } else if @prospect.is_on_card { :on_card } else { :word }
}

fn draw_stubble(pen: Pen, center: Point) {
  for offset in [Point(-18.0, -7.0), Point(18.0, 7.0)] {
    middle = center + offset
    (from, to) = (middle - Point(9.0, 0.0), middle + Point(9.0, 0.0))
    curve(pen, from, middle + Point(0.0, 9.0), to, 3.5, "#fff3ec")
  }
}
