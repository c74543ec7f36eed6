// The customers. Each is one long body, which can lie along any line, with a head on its left end.
import browser
import ../orders { Customer }
import ./paint { Pen, ink }
import ./point { Point, ease, mix, xy }

// `neck` is the share of the body that's thin, and `snout` and `girth` are in the picture's units.
table look(customer: Customer) -> Look {
  :dachshund => Look { coat: "#b5652d", marking: "#6e3715", snout: 34.0 }
  :cat       => Look { coat: "#f59f3b", marking: "#c96a14", snout: 9.0 }
  :python    => Look { coat: "#a3c94a", marking: "#55802a", snout: 22.0, girth: 21.0, has_legs: false }
  :giraffe   => Look { coat: "#f7cb5c", marking: "#b8702c", snout: 27.0, girth: 31.0, neck: 0.62 }
  :crocodile => Look { coat: "#4f9d69", marking: "#2c6b45", snout: 58.0 }
  :dragon    => Look { coat: "#c77dd8", marking: "#7e3f98", snout: 34.0, neck: 0.15 }
}

data Look {
  coat: Text,
  marking: Text,
  snout: F64,
  girth: F64 = 26.0,
  neck: F64 = 0.0,
  has_legs: Bool = true,
}

const markings = 28

pub type Mood = eager | asleep | uneasy | cross

// How high an animal's belly is when it stands.
pub fn leg_length(customer: Customer) -> F64 {
  if look(customer).has_legs { 22.0 } else { 0.0 }
}

// `belly` is the line that its underside follows, from the neck to the tail's tip.
pub fn draw(pen: Pen, customer: Customer, belly: [Point], mood: Mood, seconds: F64) {
  style = look(customer)
  radii = List.filled_by(belly.size, i => radius_at(style, F64(i) / F64(belly.size - 1)))
  spine = List.filled_by(belly.size, i => belly[i] - xy(0.0, radii[i]))
  for (color, edge) in [(ink, 2.5), (style.coat[..], 0.0)] {
    for i in 1..spine.size {
      paint.line(pen, spine[i - 1..i + 1], color, 2.0 * (radii[i] + edge))
    }
  }

  for mark in 2..markings - 3 {
    i = mark * spine.size / markings
    draw_marking(pen, customer, spine[i], radii[i], mark)
  }

  if style.has_legs and mood == :eager {
    for share in [max(style.neck + 0.05, 0.1), 0.82] {
      draw_legs(pen, style, belly[(share * F64(belly.size)).to_int_clamped(0, belly.size - 1)])
    }
  }

  nod = if mood == :eager { 0.08 * (seconds * 9.0).sin() } else { 0.02 * (seconds * 2.0).sin() }
  paint.placed(pen, belly[0] - xy(6.0, 32.0), 1.0, nod, () => draw_head(pen, customer, mood))
}

fn radius_at(style: Look, share: F64) -> F64 {
  neck = mix(0.55, 1.0, ease(share, style.neck - 0.08, style.neck + 0.02))
  style.girth * neck * mix(1.0, 0.18, ease(share, 0.84, 0.95))
}

fn draw_marking(pen: Pen, customer: Customer, center: Point, radius: F64, index: Int) {
  color = look(customer).marking
  back = center - xy(0.0, radius)
  match customer {
    :dachshund => return
    :cat => paint.shape(pen, [back + xy(-7.0, 1.0), back + xy(7.0, 1.0), center], color)
    :python | :giraffe => {
      shift = if index % 2 == 0 { -0.3 } else { 0.25 }
      paint.oval(pen, center + xy(0.0, shift * radius), xy(0.6, 0.42) * radius, color)
    }
    :crocodile | :dragon => {
      paint.shape(pen, [back + xy(-10.0, 1.0), back - xy(0.0, 14.0), back + xy(10.0, 1.0)], color)
      paint.outline(pen, ink, 2.0)
    }
  }
}

// The legs are tucked out of sight once it lies down.
fn draw_legs(pen: Pen, style: Look, hip: Point) {
  for offset in [xy(20.0, 0.0), xy(0.0, 0.0)] {
    leg = [hip + offset - xy(0.0, 10.0), hip + offset + xy(-3.0, 15.0)]
    paint.line(pen, leg, ink, 18.0)
    paint.line(pen, [leg[0] - xy(0.0, 4.0), leg[1]], style.coat, 14.0)
  }
}

fn draw_head(pen: Pen, customer: Customer, mood: Mood) {
  style = look(customer)
  draw_headgear(pen, customer)
  nose = xy(-14.0 - style.snout, 9.0)
  for (color, edge) in [(ink, 2.5), (style.coat[..], 0.0)] {
    paint.disc(pen, Point {}, 29.0 + edge, color)
    paint.line(pen, [xy(-8.0, 9.0), nose], color, 28.0 + 2.0 * edge)
  }

  paint.disc(pen, nose + xy(-8.0, -6.0), if customer == :dachshund { 7.0 } else { 3.0 }, ink)
  draw_face(pen, mood, nose)
  match customer {
    :dachshund => {
      paint.oval(pen, xy(15.0, 8.0), xy(13.0, 28.0), style.marking, tilt: -0.2)
      paint.outline(pen, ink, 2.5)
    }
    :cat => for rise in [-7.0, 0.0, 7.0] {
      paint.line(pen, [xy(2.0, 11.0), xy(26.0, 11.0 + rise)], ink, 1.5)
    }
    :python => for fork in [-5.0, 5.0] {
      paint.line(
        pen,
        [nose + xy(-14.0, 5.0), nose + xy(-26.0, 5.0), nose + xy(-33.0, 5.0 + fork)],
        paint.red,
        3.0,
      )
    }
    :crocodile => for tooth in 0..4 {
      gum = nose + xy(2.0 + 11.0 * F64(tooth), 7.0)
      paint.shape(pen, [gum - xy(4.0, 0.0), gum + xy(4.0, 0.0), gum + xy(0.0, 9.0)], "white")
    }
    else => return
  }
}

fn draw_headgear(pen: Pen, customer: Customer) {
  style = look(customer)
  match customer {
    :cat => for x in [-14.0, 14.0] {
      paint.shape(pen, [xy(x - 13.0, -16.0), xy(x * 1.3, -46.0), xy(x + 13.0, -16.0)], style.coat)
      paint.outline(pen, ink, 2.5)
    }
    :giraffe => for x in [-6.0, 12.0] {
      paint.line(pen, [xy(x, -20.0), xy(x * 1.4, -44.0)], style.marking, 6.0)
      paint.disc(pen, xy(x * 1.4, -46.0), 6.5, style.marking)
    }
    :dragon => {
      points =
        List.filled_by(5, i => xy(-18.0 + 11.0 * F64(i), if i % 2 == 0 { -56.0 } else { -40.0 }))
      paint.shape(pen, [xy(-12.0, -20.0)] + points + [xy(20.0, -20.0)], paint.gold)
      paint.outline(pen, ink, 2.5)
    }
    else => return
  }
}

fn draw_face(pen: Pen, mood: Mood, nose: Point) {
  eye = xy(-9.0, -9.0)
  if mood == :asleep {
    paint.line(pen, List.filled_by(7, i => eye.around(7.0, 105.0 + 25.0 * F64(i))), ink, 2.5)
  } else {
    paint.disc(pen, eye, 8.0, "white")
    paint.disc(pen, eye - xy(2.0, 0.0), 4.0, ink)
  }

  if mood == :cross {
    paint.line(pen, [eye + xy(-10.0, -4.0), eye + xy(9.0, -12.0)], ink, 4.0)
  }

  corner = match mood {
    :eager | :asleep => -5.0
    :uneasy => 0.0
    :cross => 5.0
  }

  paint.line(pen, [nose + xy(-8.0, 7.0), xy(-14.0, 16.0), xy(-5.0, 16.0 + corner)], ink, 2.0)
}
