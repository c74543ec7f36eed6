// Goes through every screen with one customer, and calls `visit` with each screen's name.
export async function tour(page, customer, visit) {
  await page.click(customer)
  await page.click("Turn it around")
  await visit("ticket")
  await page.holdUntil("Overheated")
  await visit("belt")
  await page.holdUntil("Skip")
  await visit("boxing")
  await page.click("Skip")
  await visit("review")
  await page.click("Try again")
  await visit("ticket with a replay")
  await page.click("Replay my best")
  await page.goTo(300)
  await visit("replay")
  await page.click("Take over")
  await visit("paused practice")
  await page.holdUntil("Skip")
  await page.click("Skip")
  await visit("practice review")
  await page.click("How to play")
  await visit("help")
  await page.click("Got it")
}
