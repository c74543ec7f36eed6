// The customer pulls off the lid, and the mattress unrolls, springs back and is slept on.
import browser
import math { pi }
import ../delivery { Delivery }
import ../job { Job }
import ../orders { Order }
import ./animal { Mood }
import ./hatbox
import ./machine
import ./paint { Pen }
import ./point { Point, ease, millimeters, mix, xy }
import ./pose { section_length }
import ./ribbon { Slice }
import ./room { Room, bed_top, floor }

// These are the times, in seconds, at which each part ends.
pub const popped = 1.2
pub const landed = 1.8
const unrolled = 3.6
const swollen = 5.2
pub const duration = 6.4

const swelling_seconds = 1.3

// At its true thickness the mattress would be too thin for its dents to show.
const exaggeration = 1.7

pub data Scene {
  order: read Order,
  job: read Job,
  delivery: read Delivery,
  mood: Mood,
  seconds: F64,
}

pub fn draw(pen: Pen, size: Point, scene: Scene) {
  zoom = min(size.x / 760.0, size.y / 640.0)
  bedroom = Room(size / zoom)
  paint.placed(pen, xy(0.0, size.y), zoom, 0.0, () => {
    bedroom.draw(pen)

    // Once the customer is in bed, the mattress is drawn in front, so that no dent is hidden.
    is_in_bed = scene.seconds > duration - 0.3
    if is_in_bed { draw_customer(pen, scene, bedroom) }
    draw_mattress(pen, scene, bedroom)
    draw_roll(pen, scene, bedroom)
    draw_box(pen, scene, bedroom)
    paint.faded(pen, scene.seconds - unrolled - 0.5, () => draw_dent_marks(pen, scene, bedroom))
    if not is_in_bed { draw_customer(pen, scene, bedroom) }
  })
}

// How many of the room's units a millimeter takes.
fn scale_of(scene: Scene, bedroom: Room) -> F64 {
  bedroom.bed_length / (F64(scene.order.length) * section_length)
}

// The last section to be wound is the first to come off, so it lies at the left of the bed.
fn share_along_bed(scene: Scene, section: Int) -> F64 {
  1.0 - (F64(section) + 0.5) / F64(scene.order.length)
}

fn unrolled_share(seconds: F64) -> F64 {
  ((seconds - landed) / (unrolled - landed)).clamp(0.0, 1.0)
}

// A section swells from how thin it was packed to the height that it keeps, with a little wobble.
fn height_now(scene: Scene, section: Int) -> F64 {
  freed = mix(landed, unrolled, share_along_bed(scene, section))
  time = ((scene.seconds - freed) / swelling_seconds).clamp(0.0, 1.0)
  spring = 1.0 - (1.0 - time).powi(2) * (time * pi * 2.5).cos()
  packed = millimeters(scene.job.pressed[section].foam.thickness)
  mix(packed, millimeters(scene.delivery.heights[section]), spring) * exaggeration
}

fn draw_mattress(pen: Pen, scene: Scene, bedroom: Room) {
  var slices = List<Slice>()
  for section in 0..scene.order.length {
    share = share_along_bed(scene, section)
    if share > unrolled_share(scene.seconds) { continue }
    under = xy(share * F64(scene.order.length) * section_length, 0.0)
    over = under - xy(0.0, height_now(scene, section))
    slices.push(Slice { along: F64(section), under, over, is_dented: scene.job.is_dented(section) })
  }

  paint.placed(pen, xy(bedroom.bed_left, bed_top), scale_of(scene, bedroom), 0.0, () => {
    ribbon.draw(pen, slices, scene.order.lumps)
  })
}

// A strip on the bed's frame underlines each section that didn't spring back.
fn draw_dent_marks(pen: Pen, scene: Scene, bedroom: Room) {
  pen.begin_path()
  for section in 0..scene.order.length {
    if not scene.job.is_dented(section) { continue }
    x = bedroom.bed_left + bedroom.bed_length * share_along_bed(scene, section)
    pen.rect(x - 2.5, bed_top + 8.0, 5, 16)
  }

  pen.fill_style = ribbon.dent_color
  pen.fill()
}

fn box_place(bedroom: Room) -> Point { xy(bedroom.bed_left * 0.48, floor) }

fn box_radius(scene: Scene, bedroom: Room) -> F64 {
  hatbox.radius_for(scene.delivery.box_width) * scale_of(scene, bedroom)
}

// The roll jumps out of the box, and then runs along the bed and dwindles.
fn draw_roll(pen: Pen, scene: Scene, bedroom: Room) {
  share = unrolled_share(scene.seconds)
  all = scene.job.roll.strips
  strips = all[..all.partition_point(strip => share_along_bed(scene, strip.section) > share)]
  last = strips.last() else return
  if scene.seconds < popped { return }

  scale = scale_of(scene, bedroom)
  on_bed =
    xy(bedroom.bed_left + bedroom.bed_length * share, bed_top - millimeters(last.outer()) * scale)
  jump = ((scene.seconds - popped) / (landed - popped)).clamp(0.0, 1.0)
  in_box = box_place(bedroom) - xy(0.0, box_radius(scene, bedroom))
  center = in_box.toward(on_bed, jump) - xy(0.0, 170.0 * (jump * pi).sin())
  paint.placed(pen, center, scale, 0.0, () => {
    // It was wound at the top, and unrolls at the bottom.
    pen.scale(1, -1)
    turned = F64(strips.size - 1)
    machine.draw_spindle(pen, Point {}, turned)
    slices = ribbon.wound(strips, Point {}, turned, section => scene.job.is_dented(section))
    ribbon.draw(pen, slices, scene.order.lumps)
  })
}

fn draw_box(pen: Pen, scene: Scene, bedroom: Room) {
  radius = box_radius(scene, bedroom)
  flight = (scene.seconds - popped).clamp(0.0, 3.0)
  shake = if flight > 0.0 { 0.0 } else { 0.07 * scene.seconds * (scene.seconds * 34.0).sin() }
  paint.placed(pen, box_place(bedroom), radius, shake, () => hatbox.draw_side(pen))
  lid = box_place(bedroom) - xy(0.0, hatbox.height * radius) + xy(-160.0, -1100.0) * flight
  if flight == 0.0 {
    paint.line(pen, [lid, muzzle(scene, bedroom)], paint.gold, 5.0)
  }

  paint.placed(pen, lid, radius, shake - flight * 7.0, () => hatbox.draw_lid_from_side(pen))
}

// The customer tugs the ribbon from here.
fn muzzle(scene: Scene, bedroom: Room) -> Point {
  standing_at(scene, bedroom, 0.0) - xy(30.0, 18.0)
}

fn standing_at(scene: Scene, bedroom: Room, share: F64) -> Point {
  tug = 26.0 * ease(scene.seconds, 0.0, popped) + 3.0 * (scene.seconds * 8.0 - share * 9.0).sin()
  wag = 16.0 * ease(share, 0.85, 1.0) * (1.5 + (scene.seconds * 14.0).sin())
  x = bedroom.bed_left + bedroom.bed_length * mix(0.13, 0.92, share)
  xy(x + tug, floor + 8.0 - animal.leg_length(scene.order.customer) - wag)
}

// It drapes itself over every lump, and sags into every dent.
fn lying_at(scene: Scene, bedroom: Room, share: F64) -> Point {
  along_bed = mix(0.13, 0.97, share)
  length = scene.order.length
  middle = (F64(length) * (1.0 - along_bed)).to_int_clamped(0, length)
  near = scene.delivery.heights[max(middle - length / 40, 0)..min(middle + length / 40, length)]
  height = millimeters(near.sum() / near.size) * exaggeration * scale_of(scene, bedroom)
  xy(bedroom.bed_left + bedroom.bed_length * along_bed, bed_top - height)
}

fn draw_customer(pen: Pen, scene: Scene, bedroom: Room) {
  joints = 200
  belly = List.filled_by(joints, joint => {
    share = F64(joint) / F64(joints - 1)
    leap = ease(scene.seconds - share * 0.5, swollen, duration - 0.6)
    place = standing_at(scene, bedroom, share).toward(lying_at(scene, bedroom, share), leap)
    place - xy(0.0, 110.0 * (leap * pi).sin())
  })

  mood = if scene.seconds < duration - 0.5 { Mood.eager } else { scene.mood }
  animal.draw(pen, scene.order.customer, belly, mood, scene.seconds)
  if mood == :asleep { draw_snores(pen, belly[0] - xy(0.0, 70.0), scene.seconds) }
}

fn draw_snores(pen: Pen, start: Point, seconds: F64) {
  for snore in 0..3 {
    age = (seconds * 0.4 + F64(snore) / 3.0).floor_mod(1.0)
    paint.faded(pen, (age * pi).sin(), () => {
      paint.words(pen, "z", start + xy(36.0, -70.0) * age, 16.0 + 20.0 * age, paint.cream)
    })
  }
}
