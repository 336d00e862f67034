// The canvases that show the fleece.
import browser
import ./drawing/fleece { Fleece, draw_table }
import ./drawing/judging
import ./drawing/surface
import ./game

live fleece = Fleece(game.shearing)
live words_cut = game.shearing.coat.strokes.map(stroke => game.shearing.spelling(stroke))

live description = if @words_cut.is_empty() {
  "An empty table"
} else {
  "A fleece of {@words_cut.join(", ")}"
}

// This picture is still, so it's only drawn when the fleece or the canvas's size changes.
fn follow_fleece(canvas: HTMLCanvasElement) {
  loop {
    (shown, size) = (copy game.shearing.coat, surface.size_of(canvas))
    pen = surface.fresh_pen(canvas) else return
    draw_table(pen, size)
    @fleece.draw(pen, size / 2.0, size)
    while game.shearing.coat == shown and surface.size_of(canvas) == size {
      _ = await Window.next_frame()
    }
  }
}

pub view GrowingFleece() {
  <figure class="growing">
    <canvas
      id="fleece"
      role="img"
      aria-label={@description}
      on.mount={await follow_fleece(element)}
    ></canvas>
    if @words_cut.is_empty() { <figcaption>"Your fleece will grow here"</figcaption> }
  </figure>
}

fn animate_judging(canvas: HTMLCanvasElement) {
  start = await Window.next_frame()
  var seconds = 0.0
  loop {
    if surface.prefers_stillness() { seconds = judging.duration }
    pen = surface.fresh_pen(canvas) else return
    size = surface.size_of(canvas)
    judging.draw(pen, size, @fleece, game.shearing.coat, seconds)
    while seconds >= judging.duration and surface.size_of(canvas) == size {
      _ = await Window.next_frame()
    }

    seconds = (await Window.next_frame() - start) / 1000.0
  }
}

pub view JudgedFleece() {
  <canvas
    id="judging"
    role="img"
    aria-label={@description}
    on.mount={await animate_judging(element)}
  ></canvas>
}
