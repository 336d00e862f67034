// The field behind the sheep. It's drawn in pixels, since it fills a canvas of any shape.
import browser
import ./point { Point }
import ./shapes { Pen, curve, disc, line, oval, puff, scatter }
import ./stage { Stage }

const flag_colors: List<Str> = ["#e4684f", "#f6c744", "#fffaf0", "#4f93c4"]

pub fn draw(pen: Pen, stage: Stage, seconds: F64) {
  size = Point(stage.width, stage.height)
  draw_sky(pen, size, seconds)
  draw_hill(pen, size, 0.44, 1.0, "#a9cfae")
  draw_hill(pen, size, 0.53, 3.6, "#93c27f")
  draw_flock(pen, size)
  draw_fence(pen, size)
  draw_grass(pen, size)
  draw_bunting(pen, size, seconds)

  shadow = Point(stage.half_length() + 30.0, 34.0) * stage.scale()
  oval(pen, Point(stage.origin().x, stage.ground() - shadow.y / 3.0), shadow, "#3f6b3555")
}

fn draw_sky(pen: Pen, size: Point, seconds: F64) {
  sky = pen.create_linear_gradient(0, 0, 0, size.y / 2.0)
  sky.add_color_stop(0, "#7dbde6")
  sky.add_color_stop(1, "#d9eef0")
  pen.fill_style = sky
  pen.fill_rect(0, 0, size.x, size.y)

  for cloud in 0..4 {
    across = (F64(cloud) * 0.33 + seconds * 0.004).floor_mod(1.3) - 0.15
    center = Point(across * size.x, (0.15 + 0.16 * scatter(cloud)) * size.y)
    radii = Point(0.1, 0.028) * size.y
    puff(pen, center, radii, "#f1f9fd", seed: cloud)
    puff(pen, center - Point(0.0, radii.y), Point(radii.x / 2.0, radii.y), "#f1f9fd")
  }
}

fn draw_hill(pen: Pen, size: Point, level: F64, phase: F64, color: Str) {
  pen.begin_path()
  pen.move_to(0, size.y)
  for step in 0..=40 {
    across = F64(step) / 40.0
    pen.line_to(across * size.x, (level + 0.045 * (across * 7.0 + phase).sin()) * size.y)
  }

  pen.line_to(size.x, size.y)
  pen.fill_style = color
  pen.fill()
}

fn draw_flock(pen: Pen, size: Point) {
  radii = Point(0.017, 0.012) * size.y
  for index, across in [0.03, 0.09, 0.17, 0.89, 0.96] {
    center = Point(across * size.x, (0.58 + 0.05 * scatter(index)) * size.y)
    puff(pen, center, radii, "#fffaf0")
    disc(pen, center + Point(-radii.x, 0.0), radii.y / 2.0, "#5b504c")
  }
}

fn draw_fence(pen: Pen, size: Point) {
  thickness = size.y * 0.014
  for level in [0.69, 0.735] {
    line(pen, [Point(0.0, level * size.y), Point(size.x, level * size.y)], thickness, "#c9a878")
  }

  for post in 0..9 {
    x = (F64(post) + 0.4) * size.x / 9.0
    line(pen, [Point(x, 0.665 * size.y), Point(x, 0.78 * size.y)], thickness * 1.5, "#b38f60")
  }
}

fn draw_grass(pen: Pen, size: Point) {
  pen.fill_style = "#79b15f"
  pen.fill_rect(0, 0.77 * size.y, size.x, size.y)

  blade = size.y * 0.014
  for index in 0..44 {
    root = Point(scatter(index) * size.x, (0.8 + 0.19 * scatter(index + 99)) * size.y)
    if index % 4 == 0 {
      puff(pen, root, Point(blade, blade * 0.7), "#fffdf5", scallops: 6)
      disc(pen, root, blade / 3.0, "#f6c744")
    } else {
      tips = [root + Point(-0.5, -1.0) * blade, root, root + Point(0.4, -1.3) * blade]
      line(pen, tips, blade / 4.0, "#5f9a4b")
    }
  }
}

fn draw_bunting(pen: Pen, size: Point, seconds: F64) {
  (sag, half_flag) = (size.y * 0.035, size.x / 66.0)
  curve(pen, Point {}, Point(size.x / 2.0, 2.0 * sag), Point(size.x, 0.0), 1.5, "#fffaf0")
  for flag in 0..22 {
    across = (F64(flag) + 0.5) / 22.0
    top = Point(across * size.x, 4.0 * sag * across * (1.0 - across))
    pen.begin_path()
    pen.move_to(top.x - half_flag, top.y)
    pen.line_to(top.x + half_flag, top.y)
    pen.line_to(top.x + (seconds * 2.0 + F64(flag)).sin() * 2.0, top.y + half_flag * 2.0)
    pen.fill_style = flag_colors[flag % flag_colors.size]
    pen.fill()
  }
}
