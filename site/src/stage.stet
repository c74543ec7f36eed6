// The canvas, which is painted afresh for every frame.
import browser
import ./art/animal { Mood }
import ./art/boxing
import ./art/factory
import ./art/paint { Pen }
import ./art/point { Point, xy }
import ./art/unboxing
import ./belt
import ./boxes
import ./game
import ./help

live description = match (game.phase, game.forecast.landing) {
  (:boxing, _) =>
    "The roll goes into {boxes.with_article(game.box_width)} {boxes.nickname(game.box_width)}"
  (:opening, _) => "{game.order.name} opens the box"
  (:reviewed, _) => "{game.order.name} lies on the mattress"
  (_, some(landing)) => "The factory. Next: {landing.verdict()}"
  (_, none) => "The factory"
}

pub view Stage() {
  <canvas role="img" aria-label={@description} on.mount={await animate(element)}></canvas>
}

fn animate(canvas: HTMLCanvasElement) {
  pen = canvas.get_context("2d") else return
  var last_frame = await Window.next_frame()
  loop {
    now = await Window.next_frame()

    // After a stall, the belt carries on from where it was, and doesn't leap ahead.
    if not help.holds_scene { game.advance(min(now - last_frame, 100.0) / 1000.0) }
    last_frame = now
    draw(pen, fit(canvas, pen), now / 1000.0)
  }
}

fn draw(pen: Pen, size: Point, seconds: F64) {
  scene = factory.Scene {
    order: game.order,
    job: belt.job,
    forecast: game.forecast,
    pose: belt.pose(),
    seconds,
  }

  match game.phase {
    :ready | :winding | :paused | :replay_stopped(_) | :replay_running(_) =>
      factory.draw(pen, size, scene)
    :boxing => boxing.draw(pen, size, scene, game.scene_seconds)
    :opening | :reviewed => draw_bedroom(pen, size)
  }
}

fn draw_bedroom(pen: Pen, size: Point) {
  (some(delivery), some(review)) = (game.sent, game.review) else return
  mood = mood_for(review.stars)
  unboxing.draw(pen, size, unboxing.Scene {
    order: game.order,
    job: belt.job,
    delivery,
    mood,
    seconds: game.scene_seconds,
  })
}

table mood_for(stars: Int) -> Mood {
  4..  => :asleep
  3    => :uneasy
  else => :cross
}

// Gives the canvas one pixel for each of the screen's, and returns its size in CSS pixels.
fn fit(canvas: HTMLCanvasElement, pen: Pen) -> Point {
  size = xy(F64(max(canvas.client_width, 1)), F64(max(canvas.client_height, 1)))
  ratio = min(window.device_pixel_ratio, 2.0)
  (width, height) = ((size.x * ratio).to_int_clamped(1), (size.y * ratio).to_int_clamped(1))
  if canvas.width != width { canvas.width = width }
  if canvas.height != height { canvas.height = height }
  pen.set_transform(ratio, 0, 0, ratio, 0, 0)
  size
}
