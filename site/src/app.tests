// Whole crepes, from the ladle to the verdict. Each narrower subject has a file of its own.
import test_tabs { BrowserTab, css, wait }
import ./helpers {
  draw, is_cream, is_iron, is_wood_or_copper, open_kitchen, pixel, pour, press_at, rake,
  spread_on_a_high_flame, wait_until_freckled,
}

with test_tabs

// How many dark bands lie on the line that runs down from a point.
fn bands_below(tab: BrowserTab, x: F64, y: F64) -> Int {
  greens =
    List.filled_by(40, k => [-4.0, 4.0].sum(offset => pixel(tab, x + offset, y + F64(k) * 4).g) / 2)
  var bands = 0, was_dark = false
  for k in 3..37 {
    is_dark = greens[k] < min(greens[k - 3], greens[k + 3]) - 15
    if is_dark and not was_dark { bands += 1 }
    was_dark = is_dark
  }

  bands
}

test "four turns of the rake come out as four turns of brown, and the crepe is judged" {
  set_time_limit(96m)
  tab = open_kitchen()
  pour(tab)
  rake(tab, 4, 4s, 0.75)
  tab.pointer_up()
  wait(18s)
  expect tab.texts(css(".caption")) == ["It smells ready. Flip it!"]
  tab.click("Flip")
  wait(1.4s)
  draw(tab)
  expect bands_below(tab, 480, 300) == 4 and tab.count(css(".verdict")) == 0
  _ = wait_until_freckled(tab)
  tab.click("Serve")
  wait(2s)
  draw(tab)
  expect bands_below(tab, 393, 307) == 4
  expect is_iron(pixel(tab, 20, 300))
  glaze = pixel(tab, 400, 501)
  expect min(glaze.r, glaze.b) > 190

  expect tab.texts(css(".ledger dt"))[1] == "On the plate"
  expect tab.texts(css(".verdict :is(h2, b, small)"))
    == ["Your crepe", "35 cm across", "93", "95", "90", "100", "100", "Your best so far is 93."]
  tab.click("Another ladle")
  wait(1s)
  draw(tab)
  expect tab.count(css(".verdict")) == 0
  expect is_wood_or_copper(pixel(tab, 900, 320)) and is_iron(pixel(tab, 480, 300))
}

// Whether the plate shows again after the crepe begins, on a line that runs down over its top edge.
fn has_hole_in_edge(tab: BrowserTab, x: F64) -> Bool {
  blues = List.filled_by(16, k => pixel(tab, x, 123 + F64(k)).b)
  edge = blues.find_where(blue => blue < 110) else return false
  blues[edge..].any(blue => blue > 150)
}

test "a late stroke tears the crepe, which is flipped, slides to the plate and shows its lace" {
  set_time_limit(96m)
  tab = open_kitchen()
  spread_on_a_high_flame(tab)
  wait(2s)
  press_at(tab, 380, 300)
  wait(100ms)
  tab.point_at(css("canvas"), 590, 300)
  wait(600ms)
  tab.pointer_up()
  tab.point_at(css("canvas"), 100, 250)
  wait(7s)
  draw(tab)
  expect is_iron(pixel(tab, 440, 331)) and is_cream(pixel(tab, 440, 360))

  // Halfway over, it's on edge above the middle, with bare iron on both sides.
  tab.press("f")
  wait(400ms)
  draw(tab)
  expect is_iron(pixel(tab, 370, 400)) and is_iron(pixel(tab, 590, 400))
  expect is_wood_or_copper(pixel(tab, 485, 400))

  // The tear has landed on the other side.
  wait(1s)
  draw(tab)
  expect is_iron(pixel(tab, 520, 331)) and not is_iron(pixel(tab, 520, 360))

  // On its way to the plate, it has left the iron's left side and passed the griddle's edge.
  tab.press("f")
  wait(300ms)
  draw(tab)
  expect is_iron(pixel(tab, 280, 400)) and is_wood_or_copper(pixel(tab, 600, 400))

  wait(2s)
  draw(tab)
  expect List.filled_by(30, k => 375 + F64(k) * 2).count(x => has_hole_in_edge(tab, x)) > 5
  expect tab.texts(css(".verdict q")) == ["Torn. Once a patch turns dull, leave it alone."]
}
