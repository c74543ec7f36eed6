// The canvas, which is painted afresh for every frame.
import browser
import ./art/factory
import ./art/paint { Pen }
import ./art/point { Point, xy }
import ./art/pose { Pose }
import ./job { Job }
import ./orders

pub view Stage() {
  <canvas role="img" aria-label="The factory" on.mount={await animate(element)}></canvas>
}

fn animate(canvas: HTMLCanvasElement) {
  pen = canvas.get_context("2d") else return
  order = orders.book[3]
  job = Job(order.sections())
  loop {
    now = await Window.next_frame()
    size = fit(canvas, pen)
    factory.draw(pen, size, factory.Scene { order, job, pose: Pose(job), seconds: now / 1000.0 })
  }
}

// Gives the canvas one pixel for each of the screen's, and returns its size in CSS pixels.
fn fit(canvas: HTMLCanvasElement, pen: Pen) -> Point {
  size = xy(F64(max(canvas.client_width, 1)), F64(max(canvas.client_height, 1)))
  ratio = min(window.device_pixel_ratio, 2.0)
  (width, height) = ((size.x * ratio).to_int_clamped(1), (size.y * ratio).to_int_clamped(1))
  if canvas.width != width { canvas.width = width }
  if canvas.height != height { canvas.height = height }
  pen.set_transform(ratio, 0, 0, ratio, 0, 0)
  size
}
