// The canvas with the sheep on it, and the pointer that traces there.
import browser
import ./drawing/motion { Motion }
import ./drawing/picking
import ./drawing/point { Point }
import ./drawing/scene { Scene }
import ./drawing/stage { Stage }
import ./drawing/surface
import ./game
import ./grid { rows_in_view }
import ./hand
import ./wording

// The id of the pointer that's tracing. Any other finger is ignored until it lifts.
var pointer: Int? = none
var motion = Motion(game.shearing)

live scene = Scene {
  breed: game.sheep.tag.breed,
  shearing: game.shearing,
  edge: game.edge,
  traced: hand.tufts,
  prospect: game.prospect,
  hinted: if game.hint is some(:look_for(stroke)) { stroke.first() } else { none },
  fresh_scraps: game.fresh_scraps,
}

fn stage_of(size: Point) -> Stage {
  Stage { width: size.x, height: size.y, grid: game.grid, top_row: @motion.top_row }
}

fn press(event: PointerEvent) {
  if event.button != 0 or (@pointer is some(id) and id != event.id) { return }
  @pointer = event.id
  (position, stage) = (Point(event.x, event.y), stage_of(Point(event.width, event.height)))
  hand.press(picking.pressed(stage, game.shearing, position), position, game.shearing)
}

fn move(event: PointerEvent) {
  if @pointer != event.id { return }
  (position, stage) = (Point(event.x, event.y), stage_of(Point(event.width, event.height)))
  hand.move_to(game.grid, position, pixel => picking.dragged_over(stage, game.shearing, pixel))
}

fn lift(event: PointerEvent, is_interrupted: Bool) {
  if @pointer != event.id { return }
  @pointer = none
  if is_interrupted { return hand.clear() }

  // A tap never cuts, since it may be on the way to a longer word.
  if hand.release() { game.finish_drag() }
}

fn animate(canvas: HTMLCanvasElement) {
  @motion = Motion(game.shearing)
  @pointer = none
  var last_frame = await Window.next_frame()
  loop {
    now = await Window.next_frame()
    if surface.prefers_stillness() {
      @motion = Motion(game.shearing)
    } else {
      @motion.advance(game.shearing, (now - last_frame) / 1000.0)
    }

    last_frame = now
    pen = surface.fresh_pen(canvas) else return
    @scene.draw(pen, stage_of(surface.size_of(canvas)), @motion)
  }
}

pub view Paddock() {
  <canvas
    id="sheep"
    role="application"
    tabindex="0"
    aria-label="The sheep. Type a word, and press Enter to cut it."
    on.keydown.enter={game.cut()}
    on.pointerdown={press(event)}
    on.pointermove={move(event)}
    on.pointerup={lift(event, false)}
    on.pointercancel={lift(event, true)}
    on.mount={await animate(element)}
  ></canvas>
  <ol id="rows" class="sr-only" aria-label="The rows in view">
    for row in 0..rows_in_view { <li>{wording.row_in_view(row, game.shearing)}</li> }
  </ol>
}
