import browser
import ./point { Point }
import ./shapes { Pen }

pub fn size_of(canvas: HTMLCanvasElement) -> Point {
  box = canvas.get_bounding_client_rect()
  Point(box.width, box.height)
}

// Wipes a canvas, matches it to the screen's pixels, and returns a pen that draws in CSS pixels.
pub fn fresh_pen(canvas: HTMLCanvasElement) -> Pen? {
  pen = try canvas.get_context("2d")
  ratio = window.device_pixel_ratio
  pixels = size_of(canvas) * ratio
  canvas.width = pixels.x.round().to_int_clamped(1, 8192)
  canvas.height = pixels.y.round().to_int_clamped(1, 8192)
  pen.scale(ratio, ratio)
  pen
}

pub fn prefers_stillness() -> Bool { Window.matches_media("(prefers-reduced-motion: reduce)") }
