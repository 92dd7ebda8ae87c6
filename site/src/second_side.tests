// What the page shows from the flip to the verdict. rules/second_side.tests has the exact marks.
import test_tabs { BrowserTab, css, wait }
import ./helpers {
  Ear, draw, hold_at, is_cream, ledger, loudness, open_coarse_kitchen, pixel, press_at, spread,
  wait_until_freckled, wait_until_ready, wait_until_told,
}
import ./sizzle { Speaker }

with test_tabs

test "a flipped crepe isn't hurried by a second F, by the help, or by a drag across it" {
  set_time_limit(96m)
  tab = open_coarse_kitchen()
  spread(tab)
  _ = wait_until_ready(tab)
  tab.press("f")
  wait(400ms)
  tab.press("f")
  wait(200ms)
  tab.press("?")
  tab.set_frame_rate(1)
  wait(40s)
  tab.set_frame_rate(15)
  wait(1s)
  tab.press("escape")
  wait(400ms)
  expect tab.is_disabled("Serve")
  wait(400ms)
  expect tab.is_enabled("Serve") and tab.texts(css(".caption")) == ["Let the other side freckle."]
  expect tab.texts(css(".ledger dt"))[1] == "On the griddle"

  press_at(tab, 340, 300)
  wait(200ms)
  tab.point_at(css("canvas"), 620, 300)
  wait(600ms)
  tab.pointer_up()
  expect 5 <= 1 + wait_until_freckled(tab) <= 10
  expect ledger(tab) == ["0.0 ml", "118.0 ml", "2.0 ml", "0.0 ml"]
  expect tab.count(css(".verdict")) == 0 and tab.count(css(".main.ready")) == 1
  expect tab.attribute("Serve", "style")?.contains("100% 100%") == true

  tab.click("Serve")
  wait(200ms)
  expect tab.texts(css(".verdict b")) == ["91", "93", "91", "99", "100"]
}

test "a wet crepe splashes into the tray, and sizzles again as it lands" with Speaker = Ear {} {
  set_time_limit(60m)
  tab = open_coarse_kitchen()
  tab.press("s")
  spread(tab)
  tab.press("f")
  wait(600ms)
  expect loudness() == 0
  wait(800ms)
  expect loudness() > 0.1
  expect ledger(tab) == ["0.0 ml", "68.9 ml", "2.0 ml", "49.1 ml"]
  draw(tab)
  for (x, y) in [(265.0, 300.0), (695.0, 300.0), (480.0, 85.0), (480.0, 515.0)] {
    expect is_cream(pixel(tab, x, y))
  }

  _ = wait_until_freckled(tab)
  tab.press("f")
  wait(200ms)
  expect tab.texts(css(".verdict :is(small, b, q)"))[..5]
    == ["35 cm across", "38", "93", "100", "14"]
  expect tab.has_text(css(".verdict q"), "Still wet on top.")
}

// The heat map runs from blue to yellow, so this grows with the temperature.
fn warmth(tab: BrowserTab, x: F64) -> Int {
  color = pixel(tab, x, 300)
  Int(color.r) + Int(color.g) - Int(color.b)
}

test "a crepe that's poured on the left lands on the right, and leaves its chill behind" {
  set_time_limit(60m)
  tab = open_coarse_kitchen()
  tab.press("h")
  hold_at(tab, 380, 300, 1.3s)
  wait(10s)
  tab.press("f")
  wait(1.2s)
  draw(tab)
  (left, right) = (warmth(tab, 380), warmth(tab, 580))
  expect left < right - 150

  wait(6s)
  draw(tab)
  expect warmth(tab, 380) > left + 30 and warmth(tab, 580) < right - 30

  tab.press("h")
  wait(300ms)
  draw(tab)
  expect pixel(tab, 380, 300).r < 90 and pixel(tab, 580, 300).r > 190
}

test "a second side that's left too long is said to burn, and is black, under a pale first side" {
  set_time_limit(96m)
  tab = open_coarse_kitchen()
  tab.click("High")
  spread(tab)
  tab.press("f")
  _ = wait_until_told(tab, "It's burning!")
  wait(8s)
  tab.press("f")
  wait(2s)
  expect tab.has_text(css(".verdict q"), "The second side is charcoal.")
  draw(tab)
  expect List.filled_by(20, k => pixel(tab, 300 + F64(k) * 8, 300)).all(is_cream)

  tab.press("t")
  wait(600ms)
  draw(tab)
  expect List.filled_by(20, k => pixel(tab, 300 + F64(k) * 8, 300)).count(color => color.r < 60)
    > 10
}
