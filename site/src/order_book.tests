// The row of customers, and the words on a ticket.
import test_tabs { css, wait }
import ./player { heat, open_game, text }

with test_tabs

test "choosing a customer in the middle of a job brings their mattress, which waits" {
  tab = open_game()
  tab.key_down("space")
  wait(3s)
  tab.click("Gloria")
  wait(1s)
  expect text(tab, ".ticket .task") == "Get 4.8 m of mattress into a 68 cm box."
  expect text(tab, ".figures dd") == "12 cm|68 cm|0 cm" and heat(tab) == 0
  expect tab.name_of(css("[aria-current=true]")) == "Gloria"

  // Her button still has the focus, but Space starts the belt and doesn't choose her again.
  tab.key_up("space")
  tab.press("space")
  expect tab.is_visible("Hold to squeeze") and tab.is_focused(css("#squeeze"))
}

test "each customer shows their own saved stars, and damaged data shows none" {
  tab = open_game()
  tab.store(:local, "bests", `{"scores":{"python":{"stars":3,"box_width":66,"dent_count":7}}}`)
  expect tab.count(css(".order-book .earned")) == 3
  expect tab.count(css("[aria-label=Monty] .earned")) == 3
  tab.click("Monty")
  expect text(tab, ".best") == "Your best: 3 stars, for a 66 cm box with 7 cm dented."

  tab.store(:local, "bests", `{"scores":{"python":{"stars":99}}}`)
  tab.reload()
  expect tab.count(css(".order-book .earned")) == 0 and tab.is_visible("Hold to start")
}

test "Princess Ember asks for an 84 cm box, and not a 84 cm one" {
  tab = open_game()
  tab.click("Princess Ember")
  expect text(tab, ".ticket .task") == "Get 6.4 m of mattress into an 84 cm box."
}

test "a best score's box has the article that its width is spoken with" {
  set_time_limit(120s)
  tab = open_game()
  for width in 12..=120 by 2 {
    score = `{"stars":1,"dent_count":0,"box_width":` + "{width}\}"
    tab.store(:local, "bests", `{"scores":{"dachshund":` + score + "}}")
    article = if [18, 80, 82, 84, 86, 88].has(width) { "an" } else { "a" }
    expect text(tab, ".best") == "Your best: 1 star, for {article} {width} cm box with 0 cm dented."
  }
}
