test "a lump is thickest in its middle, and is foam again past its edges" {
  sections = make(200, [Lump { stuffing: :pillow, middle: 100 }])
  expect sections[100].height == 175 * mm and sections[100].limit == 54 * mm
  expect sections[92].height == sections[108].height
  expect 80 * mm < sections[92].height < 175 * mm
  expect sections.count(section => section.stuffing == :pillow) == 33
  expect sections[83] == sections[50]
  expect sections[50].height == 80 * mm and sections[50].limit == 14 * mm
}

test "both ends taper" {
  sections = make(100, [])
  expect sections[0].height < 10 * mm
  expect sections[11].height == 60 * mm
  expect sections[99].height < 30 * mm
}

test "lumps can be anywhere, even on each other or over an end" (
  length: u8,
  places: List<(Stuffing, u8)>,
) {
  lumps = places.map(((stuffing, middle)) => Lump { stuffing, middle })
  expect make(length, lumps).all(section => section.limit < section.height)
}
