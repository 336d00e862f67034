// The canvases that show the fleece.
import browser
import ./drawing/fleece { draw_table }
import ./drawing/judging
import ./drawing/surface
import ./game

live words_cut = game.shearing.coat.strokes.map(stroke => game.shearing.spelling(stroke))

live description = if @words_cut.is_empty() {
  "An empty table"
} else {
  "A fleece of {@words_cut.join(", ")}"
}

// A still picture is only drawn again when the game or the canvas's size changes.
fn until_outdated(canvas: HTMLCanvasElement) {
  (shown, size) = (copy game.shearing, surface.size_of(canvas))
  while game.shearing == shown and surface.size_of(canvas) == size { _ = await Window.next_frame() }
}

fn follow_fleece(canvas: HTMLCanvasElement) {
  loop {
    size = surface.size_of(canvas)
    pen = surface.fresh_pen(canvas) else return
    draw_table(pen, size)
    game.fleece.draw(pen, size / 2.0, size)
    await until_outdated(canvas)
  }
}

pub view GrowingFleece() {
  <figure class="growing">
    <canvas
      id="fleece"
      role="img"
      aria-label={@description}
      on.mount={await follow_fleece(element)}
    ></canvas>
    if @words_cut.is_empty() { <figcaption>"Your fleece will grow here"</figcaption> }
  </figure>
}

fn animate_judging(canvas: HTMLCanvasElement) {
  start = await Window.next_frame()
  var seconds = 0.0
  loop {
    if surface.prefers_stillness() { seconds = judging.duration }
    pen = surface.fresh_pen(canvas) else return
    judging.draw(pen, surface.size_of(canvas), game.fleece, game.shearing.coat, seconds)
    if seconds >= judging.duration { await until_outdated(canvas) }
    seconds = (await Window.next_frame() - start) / 1000.0
  }
}

pub view JudgedFleece() {
  <canvas
    id="judging"
    role="img"
    aria-label={@description}
    on.mount={await animate_judging(element)}
  ></canvas>
}
