import ./mattress { Lump }

test "every moment is just as it was played, and carrying on from it is one unbroken play" (
  presses: List<Bool>,
  later: List<Bool>,
  moment: u8,
) {
  sections = mattress.make(60, [Lump { stuffing: :pillow, middle: 35 }])
  var whole = Play(sections), plain = Job(sections)
  var seen: List<Job> = [plain]
  while not plain.is_finished() {
    is_held = presses.get(plain.position / 6) else true
    whole.step(is_held)
    plain.tick(is_held)
    seen.push(plain)
  }

  var resumed = whole.at(moment % 95), expected = copy seen[moment % 95]
  expect resumed.job == expected
  while not expected.is_finished() {
    is_held = later.get(expected.position / 6) else false
    resumed.step(is_held)
    expected.tick(is_held)
  }

  expect resumed.job == expected and resumed.at(94) == resumed
}
