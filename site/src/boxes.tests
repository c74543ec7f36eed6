import ./foam { Foam }
import ./units { mm }

test "a roll that just touches a box fits it, and one a hair wider needs the next" {
  var wound = Roll()
  wound.wind(Foam { thickness: 45 * mm, relaxed: 80 * mm, recovery: 0 }, 1 * cm)
  expect smallest_for(wound) == 20
  wound.wind(Foam { thickness: 45 * mm + 1, relaxed: 80 * mm, recovery: 0 }, 1 * cm)
  expect smallest_for(wound) == 22
}

test "a bare spindle needs a box too" { expect smallest_for(Roll()) == 12 }

test "each box's nickname covers its own range of widths" {
  expect [48, 50, 56, 58, 66, 68, 78, 80, 90, 92].map(width => nickname(width)).join("|")
    == "cookie tin|cake box|cake box|hatbox|hatbox|drum case|drum case|rain barrel|rain barrel|paddling pool"
}
