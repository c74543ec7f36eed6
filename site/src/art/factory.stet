// The whole picture of the factory, while a mattress is being wound.
import browser
import ../forecast { Forecast }
import ../job { Job }
import ../orders { Order }
import ./feed
import ./guides
import ./hatbox
import ./machine
import ./overview
import ./paint { Pen }
import ./point { Point, xy }
import ./pose { Pose, spindle_x }
import ./ribbon

// All that one frame shows.
pub data Scene {
  order: read Order,
  job: read Job,
  forecast: read Forecast,
  pose: Pose,
  seconds: F64,
}

// A camera says where on the screen the point under the roller is, and how many pixels a millimeter
// takes.
pub data Camera { origin: Point, scale: F64 }

fn Camera.left(self) -> F64 { -@origin.x / @scale }

// Words stay the same size on the screen, however far away the camera is.
fn Camera.text_size(self) -> F64 { (@scale * 20.0).clamp(12.0, 15.0) / @scale }

// The camera backs away as the roll grows, to keep all of it in view, and the ring's bottom too.
pub fn camera_for(order: Order, pose: Pose, screen: Point) -> Camera {
  corner = xy(0.0, close_up_height(screen))
  size = screen - corner
  radius = max(pose.reach, hatbox.radius_for(order.box_width))
  (left, right) = (if size.x < size.y * 1.3 { 340.0 } else { 720.0 }, spindle_x + radius + 30.0)
  below = max(pose.depth + radius + 40.0, 200.0 + radius * 0.7)

  // On a low screen, the roll needs some pixels over it for the overview, or the roller for the
  // tag.
  roll_top = max(pose.reach - pose.depth, 0.0)
  (rise, headroom) = if overview.fits(screen) {
    (roll_top, max(overview.bottom + 4.0 - corner.y, 0.0))
  } else {
    (max(roll_top, guides.roller_top), 24.0)
  }

  tallest = min(size.y / (290.0 + below), max(size.y - headroom, 1.0) / (rise + below))
  scale = min(size.x / (left + right), tallest)
  above = max(290.0, rise + headroom / scale)
  spare = size - xy(left + right, above + below) * scale
  Camera {
    origin: corner + xy(left * scale + spare.x * 0.7, above * scale + spare.y * 0.75),
    scale,
  }
}

pub fn draw(pen: Pen, size: Point, scene: Scene) {
  draw_wall(pen, size)
  camera = camera_for(scene.order, scene.pose, size)
  draw_production_line(pen, scene, camera)
  taken = close_up_height(size)
  if taken > 0.0 {
    // The close-up hangs below the overview, and is as wide.
    corner = xy(overview.margin, overview.bottom + 10.0)
    draw_close_up(pen, scene, corner, xy(size.x - 2.0 * overview.margin, taken - corner.y))
  }

  if overview.fits(size) {
    overview.draw(pen, size, scene.job, scene.order.lumps, scene.pose, is_full_width: taken > 0.0)
  }

  // On a small screen the overview can reach the tag and the pin, which matter more.
  draw_guides(pen, scene, camera)
}

// On a tall screen the production line is small, so the spare room shows the roller from close by.
fn close_up_height(size: Point) -> F64 {
  if size.y > size.x * 1.2 { size.y * 0.42 } else { 0.0 }
}

fn draw_close_up(pen: Pen, scene: Scene, corner: Point, size: Point) {
  scale = min(size.y / 230.0, size.x / 400.0)
  pen.save()
  paint.block(pen, corner, size, "#1b3a45", rounding: 10.0)
  pen.clip()
  draw_production_line(pen, scene, Camera {
    origin: corner + xy(size.x * 0.8, size.y - 34.0 * scale),
    scale,
  })

  pen.restore()
}

fn draw_production_line(pen: Pen, scene: Scene, camera: Camera) {
  pose = scene.pose
  left = camera.left()
  paint.placed(pen, camera.origin, camera.scale, 0.0, () => {
    draw_ordered_box(pen, scene, camera.text_size())
    if scene.job.position > 0 {
      guides.draw_footings(pen, scene.forecast.footings, pose, left, camera.text_size())
    }

    machine.draw_stand(pen, pose)
    machine.draw_belt(pen, pose, left)
    machine.draw_spindle(pen, pose.spindle(), pose.turned)
    ribbon.draw(pen, feed.slices(scene.job, pose, left), scene.order.lumps)
    machine.draw_limit(pen, scene.job, pose, left)
    machine.draw_roller(pen, scene.job.roller, pose, scene.seconds)
    guides.draw_alarm(pen, scene.job, pose, camera.text_size())
  })
}

fn draw_guides(pen: Pen, scene: Scene, camera: Camera) {
  paint.placed(pen, camera.origin, camera.scale, 0.0, () => {
    // Only a replay stays in the factory once the roll is finished.
    if scene.job.is_finished() {
      guides.draw_highest_side(pen, scene.job.roll, scene.pose, camera.text_size())
    }

    landing = scene.forecast.landing else return
    guides.draw_pin(pen, landing, scene.job, scene.pose)
    guides.draw_tag(pen, landing, scene.pose, camera.left(), camera.text_size())
  })
}

// A ring round the spindle shows the box that was ordered.
fn draw_ordered_box(pen: Pen, scene: Scene, text_size: F64) {
  claim paint.tag(text: "{scene.order.box_width} cm box") called

  (center, radius) = (scene.pose.spindle(), hatbox.radius_for(scene.order.box_width))
  color = if scene.pose.reach <= radius { paint.gold } else { guides.warning }
  paint.disc(pen, center, radius, "rgb(8 20 26 / 0.35)")
  paint.dashed(pen, 14.0, () => paint.outline(pen, color, 3.5))
  paint.tag(
    pen,
    "{scene.order.box_width} cm box",
    center.around(radius + text_size * 2.4, 235.0),
    text_size,
    color,
  )
}

pub fn draw_wall(pen: Pen, size: Point) {
  wall = pen.create_linear_gradient(0, 0, 0, size.y)
  wall.add_color_stop(0, "#2b5965")
  wall.add_color_stop(1, "#1b3a45")
  pen.fill_style = wall
  pen.fill_rect(0, 0, size.x, size.y)

  var x = 50.0
  while x < size.x {
    draw_window(pen, xy(x, 26.0))
    x += 270.0
  }

  draw_stock(pen, size)
}

fn draw_window(pen: Pen, corner: Point) {
  paint.faded(pen, 0.07, () => {
    for pane in 0..9 {
      place = corner + xy(F64(pane % 3) * 52.0, F64(pane / 3) * 62.0)
      paint.block(pen, place, xy(46.0, 56.0), "#d9f3ff", rounding: 4.0)
    }
  })
}

// Piles of empty boxes stand along the foot of the wall.
fn draw_stock(pen: Pen, size: Point) {
  for pile in 0..(size.x / 150.0).ceil().to_int_clamped(0, 40) {
    var foot = xy(70.0 + 150.0 * F64(pile), size.y)
    for level in 0..1 + (pile * 5 + 2) % 3 {
      box = xy(112.0 - 22.0 * F64(level) - 9.0 * F64(pile % 2), 44.0 - 6.0 * F64(level))
      foot.y -= box.y
      paint.block(pen, foot - xy(box.x / 2.0, 0.0), box, "#21454f")
      paint.block(
        pen,
        foot - xy(box.x / 2.0 + 4.0, 0.0),
        xy(box.x + 8.0, 11.0),
        "#28525d",
        rounding: 3.0,
      )
    }
  }
}
