// The canvas with the sheep on it.
import browser
import ./drawing/scene { Scene }
import ./drawing/stage { Stage }
import ./drawing/surface
import ./game

live scene = Scene { shearing: game.shearing, edge: game.edge }

fn animate(canvas: HTMLCanvasElement) {
  loop {
    now = await Window.next_frame()
    pen = surface.fresh_pen(canvas) else return
    size = surface.size_of(canvas)
    stage = Stage {
      width: size.x,
      height: size.y,
      grid: game.shearing.coat.grid,
      top_row: F64(game.shearing.top_row),
    }

    @scene.draw(pen, stage, now / 1000.0)
  }
}

pub view Paddock() {
  <canvas id="sheep" role="img" aria-label="The sheep" on.mount={await animate(element)}></canvas>
}
