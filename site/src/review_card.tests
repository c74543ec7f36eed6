import test_tabs { BrowserTab, TestColor, css, wait }
import ./customers { frank, gloria, marmalade }
import ./orders { Order }
import ./play { Play }
import ./player { ShownReview, open_game, read_review, text, wait_ticks }
import ./plays

with test_tabs

const one_star = `{"scores":{"dachshund":{"stars":1,"box_width":90,"dent_count":200}}}`
const four_stars = `{"scores":{"dachshund":{"stars":4,"box_width":60,"dent_count":0}}}`

// Plays the first order, and waits until its last section is on the spindle.
fn wind(tab: BrowserTab, beats: Str) {
  player.play(tab, beats)
  wait_ticks(320 + 36 - beats.size * plays.sections_per_beat)
}

// The color at the middle of the bed's frame, under a section of the first order. The room is 640
// units high, and the bed takes 72% of its width, with 78% of the rest to its left.
fn frame_under(tab: BrowserTab, section: Int) -> TestColor {
  canvas = tab.bounding_box(css("canvas"))
  x = canvas.width * (0.28 * 0.78 + 0.72 * (1.0 - (F64(section) + 0.5) / 320.0))
  tab.color_at(css("canvas"), x, canvas.height * (1.0 - 134.0 / 640.0))
}

test "a well packed mattress is boxed, opened and given five stars" {
  set_time_limit(180s)
  beats = plays.five_star_for(frank)
  expect Delivery(plays.by_beats(frank, beats).job).box_width == 50

  tab = open_game()
  tab.store(:local, "bests", four_stars)
  wind(tab, beats)
  expect tab.name_of(css("canvas")) == "The roll goes into a 50 cm cake box"
  expect tab.count(css(".order-book .earned")) == 4

  // Space does nothing now, and holding it doesn't press a button that appears later.
  tab.key_down("space")
  tab.set_frame_rate(10)
  wait(5s)
  expect tab.name_of(css("canvas")) == "Frank opens the box" and tab.count(css(".review")) == 0
  wait(7s)
  tab.key_repeat("space")
  tab.key_up("space")

  review = read_review(tab)
  expect review.stars == 5
  expect review.box == ["The box", "50 cm cake box", "6 cm smaller than ordered"]
  expect review.mattress == ["The mattress", "100% sprang back", "Not one dent"]
  expect review.marks == "New best" and tab.count(css(".order-book .earned")) == 5

  tab.press("space")
  expect text(tab, ".ticket h2") == "Marmalade the cat" and tab.is_visible("Hold to start")
  tab.reload()
  expect text(tab, ".best") == "Your best: 5 stars, for a 50 cm box with 0 cm dented."
}

test "a careless one loses stars, and the bed shows just where it was dented" {
  set_time_limit(180s)

  // The second press lasts 40 ticks from section 40, and so dents sections 72 to 79.
  beats = "#" + ".".repeat(9) + "#".repeat(10)
  expect Delivery(plays.by_beats(frank, beats).job).box_width == 68

  tab = open_game()
  tab.store(:local, "bests", four_stars)
  wind(tab, beats)
  tab.click("Skip")
  wait(200ms)
  review = read_review(tab)
  expect review.stars == 2
  expect review.box == ["The box: −2 stars", "68 cm drum case", "12 cm bigger than ordered"]
  expect review.mattress == ["The mattress: −1 star", "97% sprang back", "8 cm stayed dented"]

  dent = TestColor { r: 194, g: 37, b: 92, a: 255 }
  expect [69, 73, 78, 82, 244].map(i => frame_under(tab, i) == dent)
    == [false, true, true, false, false]

  expect review.marks == "" and tab.is_focused("Try again")
  tab.click("Try again")
  expect text(tab, ".best") == "Your best: 4 stars, for a 60 cm box with 0 cm dented."
  expect tab.is_visible("Hold to start") and text(tab, ".figures dd") == "12 cm|56 cm|0 cm"
}

test "the review still comes when the score can't be saved" {
  set_time_limit(180s)
  tab = open_game()
  tab.set_storage_full(true)
  tab.set_frame_rate(10)
  tab.press("space")
  wait(35s)
  expect read_review(tab).stars == 2
}

// Holds the button through Frank's order, for one star, a 58 cm box and 97 cm of dents. The page
// has seen one best, and another tab has saved over it unheard. Returns whether it claims a new
// best.
fn claims_new_best(seen: Str?, saved: Str?) -> Bool {
  tab = open_game()
  tab.store(:local, "bests", seen)
  tab.store(:local, "bests", saved, is_heard: false)
  player.review_held(tab, frank)
  review = read_review(tab)
  expect (review.box[1], review.mattress[1]) == ("58 cm hatbox", "69% sprang back")
  review.marks == "New best"
}

test "one star isn't a new best when another tab has saved four" {
  set_time_limit(180s)
  expect not claims_new_best(one_star, four_stars)
}

test "a new best is one that beats what was saved, whatever the page had seen" {
  set_time_limit(180s)
  tie = `{"scores":{"dachshund":{"stars":1,"box_width":58,"dent_count":97}}}`
  (seen, saved, is_new_best): (Str?, Str?, Bool) = each(
    (none, one_star, true),
    (four_stars, one_star, true),
    (one_star, tie, false),
    (one_star, none, false),
  )
  expect claims_new_best(seen, saved) == is_new_best
}

test "a review that takes five stars says that one is the least" {
  set_time_limit(240s)
  tab = open_game()
  player.review_held(tab, gloria)
  review = read_review(tab)
  expect review.box == ["The box: −2 stars", "78 cm drum case", "10 cm bigger than ordered"]
  expect review.mattress == ["The mattress: −3 stars", "77% sprang back", "108 cm stayed dented"]
  expect review.stars == 1 and review.says_least
}

test "letting go of Frank's order at 170 warns of the pillow that then costs him his box" {
  set_time_limit(240s)
  tab = open_game()
  player.start(tab)
  wait_ticks(168)
  wait(100ms)
  tab.key_up("space")
  expect tab.name_of(css("canvas")) == "The factory. Next: pillow will land over pillow"
  wait_ticks(188)
  tab.click("Skip")
  review = read_review(tab)
  expect review.summary() == "1 star, 62 cm hatbox, 74 cm stayed dented"
  expect review.box[2] == "6 cm bigger than ordered"

  tab.click("Replay")
  tab.type("Moment", "227")
  expect tab.name_of(css("canvas")) == "The factory. Next: pillow will land over pillow"
  tab.press("right")
  expect tab.name_of(css("canvas")) == "The factory"
}

fn review_of(order: Order, whole: Play) -> ShownReview {
  tab = open_game()
  player.wind_order(tab, order, whole, _ => {})
  player.skip_to_review(tab)
}

test "a huge box with dents gets one star, which is only explained if five or more were taken" {
  set_time_limit(240s)
  (steps, summary, remark, says_least) = each(
    (
      20,
      "1 star, 78 cm drum case, 1 cm stayed dented",
      "An enormous box, and it still arrived with a dent.",
      false,
    ),
    (
      40,
      "1 star, 72 cm drum case, 22 cm stayed dented",
      "It came in a huge box, and it's shaped like a mountain range.",
      true,
    ),
  )

  review = review_of(frank, plays.held_until(frank, steps))
  expect (review.summary(), review.remark, review.says_least) == (summary, remark, says_least)
}

test "a steady rhythm gets a middling review, whose remark says what went wrong" {
  set_time_limit(240s)
  (order, down, up, summary, remark) = each(
    (
      frank,
      20,
      10,
      "3 stars, 56 cm cake box, 28 cm stayed dented",
      "Lovely box. I appear to be sleeping in a ditch.",
    ),
    (
      marmalade,
      10,
      10,
      "4 stars, 66 cm hatbox, Not one dent",
      "Heavenly. The box only just stuck in the door.",
    ),
    (
      marmalade,
      15,
      5,
      "3 stars, 66 cm hatbox, 6 cm stayed dented",
      "A bit big and a bit bumpy, but I've slept on worse.",
    ),
  )

  review = review_of(order, plays.by_steps(order, moment => moment % (down + up) < down))
  expect (review.summary(), review.remark) == (summary, remark)
}
