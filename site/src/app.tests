import math { tau }
import test_tabs { BrowserTab, TestColor, css, wait }
import ./helpers {
  Ear, draw, flip_and_serve, hold_at, iron, is_cream, ledger, loudness, ml, open_kitchen, pixel,
  pour, press_at, rake, score, wait_until_freckled, wait_until_ready,
}
import ./sizzle { Speaker }

with test_tabs

fn is_wood_or_copper(color: TestColor) -> Bool {
  color.r > 130 and color.r > color.g + 25 > color.b + 50
}

fn is_iron(color: TestColor) -> Bool {
  max(color.r, max(color.g, color.b)) < 90 and color.b < color.r + 10
}

test "batter lands on the griddle under the pointer" {
  set_time_limit(30m)
  tab = open_kitchen()
  hold_at(tab, 540, 340, 1.5s)
  draw(tab)
  expect is_cream(pixel(tab, 570, 370))
  expect is_iron(pixel(tab, 400, 220))
  counter = pixel(tab, 230, 330)
  expect counter.b > counter.g > counter.r + 20
}

test "the towel, the eggs and the fruit lie on the counter" {
  set_time_limit(30m)
  tab = open_kitchen()
  draw(tab)
  (linen, lemon, berry) = (pixel(tab, 30, 230), pixel(tab, 276, 26), pixel(tab, 722, 503))
  expect linen.r > linen.b > 150 and is_wood_or_copper(pixel(tab, 196, 228))
  expect lemon.g > 180 and lemon.b < 110 and berry.r > berry.g + 80
}

test "the ladle and then the rake come to the pointer, and spills show in the tray" {
  set_time_limit(30m)
  tab = open_kitchen()
  hold_at(tab, 230, 330, 100ms)  // This takes the griddle from the cook.
  tab.point_at(css("canvas"), 640, 300)
  wait(1s)
  draw(tab)
  expect is_cream(pixel(tab, 590, 280)) and is_wood_or_copper(pixel(tab, 540, 342))
  expect not is_cream(pixel(tab, 695, 300))

  hold_at(tab, 640, 300, 1.3s)
  tab.point_at(css("canvas"), 380, 300)
  wait(1s)
  draw(tab)
  expect is_wood_or_copper(pixel(tab, 340, 300)) and is_iron(pixel(tab, 340, 280))
  expect is_cream(pixel(tab, 695, 300)) and not is_cream(pixel(tab, 265, 300))
}

test "the rake pushes a wave over bare iron, and leaves a duller film behind" {
  set_time_limit(30m)
  tab = open_kitchen()
  hold_at(tab, 480, 300, 1.3s)
  tab.pointer_down()
  wait(100ms)
  tab.point_at(css("canvas"), 350, 300)
  wait(300ms)
  draw(tab)
  (crest, shaded_back, film) = (pixel(tab, 323, 320), pixel(tab, 335, 320), pixel(tab, 385, 285))
  expect is_cream(crest) and is_cream(film) and crest.r - 8 > film.r > shaded_back.r + 8
  expect is_iron(pixel(tab, 290, 320)) and is_iron(pixel(tab, 370, 400))
}

// How many dark bands lie on the line that runs down from a point.
fn bands_below(tab: BrowserTab, x: F64, y: F64) -> Int {
  greens =
    List.filled_by(40, k => [-4.0, 4.0].sum(offset => pixel(tab, x + offset, y + F64(k) * 4).g) / 2)
  var bands = 0, was_dark = false
  for k in 3..37 {
    is_dark = greens[k] < min(greens[k - 3], greens[k + 3]) - 15
    if is_dark and not was_dark { bands += 1 }
    was_dark = is_dark
  }

  bands
}

test "four turns of the rake come out as four turns of brown, and the crepe is judged" {
  set_time_limit(96m)
  tab = open_kitchen()
  pour(tab)
  rake(tab, 4, 4s, 0.75)
  tab.pointer_up()
  wait(18s)
  expect tab.texts(css(".caption")) == ["It smells ready. Flip it!"]
  tab.click("Flip")
  wait(1.4s)
  draw(tab)
  expect bands_below(tab, 480, 300) == 4 and tab.count(css(".verdict")) == 0
  _ = wait_until_freckled(tab)
  tab.click("Serve")
  wait(2s)
  draw(tab)
  expect bands_below(tab, 393, 307) == 4
  expect is_iron(pixel(tab, 20, 300))
  glaze = pixel(tab, 400, 501)
  expect min(glaze.r, glaze.b) > 190

  expect tab.texts(css(".ledger dt"))[1] == "On the plate"
  expect tab.texts(css(".verdict :is(h2, b, small)"))
    == ["Your crepe", "35 cm across", "93", "95", "90", "100", "100", "Your best so far is 93."]
  tab.click("Another ladle")
  wait(1s)
  draw(tab)
  expect tab.count(css(".verdict")) == 0
  expect is_wood_or_copper(pixel(tab, 900, 320)) and is_iron(pixel(tab, 480, 300))
}

test "the page says whose turn it is, and where the batter has gone" {
  set_time_limit(30m)
  tab = open_kitchen()
  expect tab.texts(css(".caption b")) == ["Madame Soizic"]
  tab.press("w")
  wait(200ms)
  expect tab.texts(css(".caption b")) == ["Yann, who dithers"]

  tab.click("Let me try")
  wait(200ms)
  expect tab.is_disabled("Flip") and ledger(tab) == ["120.0 ml", "0.0 ml", "0.0 ml", "0.0 ml"]
  hold_at(tab, 480, 300, 1s)
  wait(200ms)

  // The frames in that second hold 59 steps, and each pours 1.6 ml.
  expect ledger(tab) == ["25.6 ml", "94.4 ml", "0.0 ml", "0.0 ml"]

  tab.pointer_down()
  wait(400ms)
  tab.point_at(css("canvas"), 700, 300)
  wait(1s)
  shown = ml(tab)
  expect shown.in_ladle == 0 and shown.on_rake == 2 and shown.over_edge > 10
  expect (shown.on_griddle + shown.over_edge).is_near(118, 0.01)
}

// The colors at 60 points round the griddle's center.
fn ring(tab: BrowserTab, radius: F64) -> List<TestColor> {
  List.filled_by(60, k => {
    angle = F64(k) / 60 * tau
    pixel(tab, iron.x + radius * angle.cos(), iron.y + radius * angle.sin())
  })
}

fn spread_on_a_high_flame(tab: BrowserTab) {
  tab.click("High")
  pour(tab)
  rake(tab, 4, 4s, 0.75)
  tab.pointer_up()
  tab.point_at(css("canvas"), 100, 250)
  wait(500ms)
}

test "a crepe steams while it sets, and then turns yellow, and at last smokes" {
  set_time_limit(96m)
  tab = open_kitchen()
  spread_on_a_high_flame(tab)
  draw(tab)
  expect ring(tab, 194).count(over_iron => over_iron.b > 90) > 4
  expect ring(tab, 100).all(over_crepe => over_crepe.r > 210 and over_crepe.b > 150)

  wait(20s)
  draw(tab)
  expect tab.texts(css(".caption")) == ["It's burning!"]
  expect ring(tab, 194).count(over_iron => over_iron.b > 90) == 0
  expect ring(tab, 100).all(over_crepe => over_crepe.b < 140)

  // The smoke begins at the hot spots, which are this far out.
  expect ring(tab, 135).count(over_crepe => over_crepe.r < 195 and over_crepe.b > 80) > 4
}

// test/ready_button.py checks that a ready button pulses, or has a ring in place of that.
test "the main button is marked as ready with the advice to flip, with or without reduced motion" {
  set_time_limit(60m)
  tab = open_kitchen()
  spread_on_a_high_flame(tab)
  for is_reduced in [false, true] {
    tab.set_reduced_motion(is_reduced)
    expect tab.is_enabled("Flip") and tab.count(css(".main.ready")) == 0
  }

  _ = wait_until_ready(tab)
  for is_reduced in [false, true] {
    tab.set_reduced_motion(is_reduced)
    expect tab.texts(css(".toolbar .main.ready")) == ["Flip"]
  }
}

// Whether the plate shows again after the crepe begins, on a line that runs down over its top edge.
fn has_hole_in_edge(tab: BrowserTab, x: F64) -> Bool {
  blues = List.filled_by(16, k => pixel(tab, x, 123 + F64(k)).b)
  edge = blues.find_where(blue => blue < 110) else return false
  blues[edge..].any(blue => blue > 150)
}

test "a late stroke tears the crepe, which is flipped, slides to the plate and shows its lace" {
  set_time_limit(96m)
  tab = open_kitchen()
  spread_on_a_high_flame(tab)
  wait(2s)
  press_at(tab, 380, 300)
  wait(100ms)
  tab.point_at(css("canvas"), 590, 300)
  wait(600ms)
  tab.pointer_up()
  tab.point_at(css("canvas"), 100, 250)
  wait(7s)
  draw(tab)
  expect is_iron(pixel(tab, 440, 331)) and is_cream(pixel(tab, 440, 360))

  // Halfway over, it's on edge above the middle, with bare iron on both sides.
  tab.press("f")
  wait(400ms)
  draw(tab)
  expect is_iron(pixel(tab, 370, 400)) and is_iron(pixel(tab, 590, 400))
  expect is_wood_or_copper(pixel(tab, 485, 400))

  // The tear has landed on the other side.
  wait(1s)
  draw(tab)
  expect is_iron(pixel(tab, 520, 331)) and not is_iron(pixel(tab, 520, 360))

  // On its way to the plate, it has left the iron's left side and passed the griddle's edge.
  tab.press("f")
  wait(300ms)
  draw(tab)
  expect is_iron(pixel(tab, 280, 400)) and is_wood_or_copper(pixel(tab, 600, 400))

  wait(2s)
  draw(tab)
  expect List.filled_by(30, k => 375 + F64(k) * 2).count(x => has_hole_in_edge(tab, x)) > 5
  expect tab.texts(css(".verdict q")) == ["Torn. Once a patch turns dull, leave it alone."]
}

test "the heat map shows the hot spot, the chill under the batter, and a higher flame" {
  set_time_limit(30m)
  tab = open_kitchen()
  tab.press("h")
  hold_at(tab, 480, 300, 1.3s)
  wait(4s)
  draw(tab)
  expect tab.texts(css(".legend span")) == ["140 °C", "210 °C", "280 °C"]
  (chilled, hot_spot, plain) = (pixel(tab, 470, 310), pixel(tab, 575, 215), pixel(tab, 600, 400))
  expect chilled.b > chilled.r and plain.r > plain.b + 80 and hot_spot.g > plain.g + 30

  tab.click("High")
  wait(4s)
  draw(tab)
  expect pixel(tab, 600, 400).g > plain.g + 20

  tab.click("See the iron's heat")
  wait(300ms)
  draw(tab)
  expect is_iron(pixel(tab, 600, 400)) and tab.count(css(".legend")) == 0
}

test "the sound is off until it's asked for" {
  set_time_limit(30m)
  tab = open_kitchen()
  expect tab.attribute("Hear the sizzle", "aria-pressed") == "false"
  tab.click("Hear the sizzle")
  wait(1s)
  expect tab.attribute("Hear the sizzle", "aria-pressed") == "true"
  tab.press("s")
  expect tab.attribute("Hear the sizzle", "aria-pressed") == "false"
}

test "a crepe can be poured, spread, flipped and served with only a keyboard" {
  set_time_limit(30m)
  tab = open_kitchen()
  tab.press("tab")
  tab.key_down("space")
  wait(1.5s)
  expect ledger(tab)[0] == "0.0 ml"

  for key in ["right", "up"] { tab.key_down(key) }
  wait(2.5s)
  for key in ["space", "right", "up"] { tab.key_up(key) }
  flip_and_serve(tab)
  wait(1.5s)
  expect tab.texts(css(".verdict q")) == ["Still wet on top. Wait until the shine has gone."]

  // The button hands the focus back, and a key that's held as the focus leaves is let go.
  tab.press_in("Another ladle", "enter")
  tab.key_down("space")
  wait(400ms)
  tab.press("tab")
  wait(1.3s)
  expect 70 < ml(tab).in_ladle < 90
}

test "a key that's held down counts once" {
  set_time_limit(30m)
  tab = open_kitchen()
  for key in ["h", "s", "w"] {
    tab.key_down(key)
    tab.key_repeat(key)
    tab.key_up(key)
  }

  wait(200ms)
  expect tab.texts(css(".caption b")) == ["Yann, who dithers"] and tab.count(css(".legend")) == 1
  expect tab.attribute("Hear the sizzle", "aria-pressed") == "true"
}

test "the crepes outlast a lost GPU" {
  set_time_limit(30m)
  tab = open_kitchen()
  hold_at(tab, 480, 300, 1.3s)
  flip_and_serve(tab)
  wait(2s)
  tab.lose_gpu(missing_for: 3s)
  wait(2.5s)
  expect tab.is_visible("This page needs WebGPU.")
  wait(2.5s)
  draw(tab)
  expect is_cream(pixel(tab, 393, 330))
  expect tab.texts(css(".verdict q")) == ["That's a pancake. Sweep it out much wider."]
}

test "a ladle that's held beside the griddle doesn't pour when the GPU comes back" {
  set_time_limit(30m)
  tab = open_kitchen()
  press_at(tab, 700, 300)
  wait(200ms)
  tab.lose_gpu(missing_for: 1s)
  wait(2.5s)
  expect ledger(tab)[0] == "120.0 ml"

  tab.point_at(css("canvas"), 480, 300)
  wait(300ms)
  expect ledger(tab)[0] != "120.0 ml"
}

test "a second finger doesn't move the ladle, or stop it" {
  set_time_limit(30m)
  tab = open_kitchen(has_touch: true)
  tab.finger_down(css("canvas"), 420, 300)
  tab.finger_down(css("canvas"), 580, 380, finger: 2)
  wait(500ms)
  tab.finger_up(finger: 2)
  wait(1s)
  draw(tab)
  expect ledger(tab)[0] == "0.0 ml"
  expect is_cream(pixel(tab, 400, 340)) and is_iron(pixel(tab, 580, 380))
}

test "a tap between two frames lands where the finger did" {
  set_time_limit(30m)
  tab = open_kitchen(has_touch: true)
  tab.finger_down(css("canvas"), 480, 300)
  tab.finger_up()
  wait(200ms)
  expect ledger(tab) == ["118.4 ml", "1.6 ml", "0.0 ml", "0.0 ml"]
}

test "a rake that's lifted and put down between two frames isn't dragged over the crepe" {
  set_time_limit(30m)
  tab = open_kitchen()
  hold_at(tab, 480, 300, 1.3s)
  wait(200ms)
  before = ledger(tab)
  hold_at(tab, 320, 300, 200ms)
  hold_at(tab, 640, 300, 600ms)
  expect ledger(tab) == before
}

test "a click while the GPU is gone doesn't clear the crepe away when it comes back" {
  set_time_limit(30m)
  tab = open_kitchen()
  hold_at(tab, 480, 300, 1.3s)
  flip_and_serve(tab)
  wait(200ms)
  tab.lose_gpu(missing_for: 1s)
  wait(500ms)
  hold_at(tab, 480, 300, 100ms)
  wait(2s)
  expect tab.texts(css(".verdict h2")) == ["Your crepe"]
}

test "the best score outlasts a reload, and a worse crepe doesn't replace it" {
  set_time_limit(30m)
  tab = open_kitchen()
  spread_on_a_high_flame(tab)
  flip_and_serve(tab)
  wait(300ms)
  best = score(tab)

  tab.reload()
  tab.set_gpu_drawing(false)
  wait(200ms)
  hold_at(tab, 480, 300, 1.3s)
  flip_and_serve(tab)
  wait(300ms)
  expect score(tab) != best
  expect tab.has_text(css(".verdict"), "Your best so far is {best}.")
}

test "a tab that missed a better score doesn't save a worse one over it" {
  set_time_limit(30m)
  tab = open_kitchen()
  tab.store(:local, "best score", "96", is_heard: false)
  hold_at(tab, 480, 300, 1.3s)
  flip_and_serve(tab)
  wait(300ms)
  expect tab.stored(:local, "best score") == "96"
  expect tab.has_text(css(".verdict"), "Your best so far is 96.")
}

test "F leaves a cook's crepe alone, and serving counts though a new ladle comes in the same frame" {
  set_time_limit(30m)
  tab = open_kitchen()
  wait(2.5s)
  expect ledger(tab)[0] == "0.0 ml"
  tab.press("f")
  wait(300ms)
  expect tab.count(css(".verdict")) == 0 and tab.texts(css(".caption b")) == ["Madame Soizic"]
  expect ledger(tab)[3] == "0.0 ml"  // A flip would have splashed.

  spread_on_a_high_flame(tab)
  flip_and_serve(tab)
  tab.press("n")
  wait(300ms)
  expect tab.count(css(".verdict")) == 0 and ledger(tab)[0] == "120.0 ml"

  hold_at(tab, 480, 300, 1.3s)
  flip_and_serve(tab)
  wait(300ms)
  expect tab.has_text(css(".verdict"), "Your best so far is")
  expect not tab.has_text(css(".verdict"), "Your best so far is {score(tab)}.")
}

test "a double click on Flip doesn't serve, and one on Serve doesn't clear the crepe away" {
  set_time_limit(30m)
  tab = open_kitchen()
  hold_at(tab, 480, 300, 1.3s)
  wait(200ms)
  for label in ["Flip", "Serve"] {
    expect tab.count(css(".verdict")) == 0
    tab.click(label)
    wait(300ms)
    expect tab.is_disabled("Serve")
    tab.pointer_down()
    tab.pointer_up()
    wait(1.2s)
  }

  expect tab.texts(css(".verdict h2")) == ["Your crepe"] and tab.is_enabled("Another ladle")
}

test "all of a side's mark can be pressed, and the next crepe is served spiral up again" {
  set_time_limit(30m)
  tab = open_kitchen()
  for _ in 0..2 {
    hold_at(tab, 480, 300, 1.3s)
    flip_and_serve(tab)
    wait(2s)
    expect tab.texts(css(".mark [aria-pressed=true]")) == ["First side"]
    for (number, side) in [(4, "Second side"), (4, "Second side"), (3, "First side")] {
      tab.point_at(css(".mark:nth-of-type({number})"), 220, 12)
      tab.pointer_down()
      tab.pointer_up()
      wait(200ms)
      expect tab.texts(css(".mark [aria-pressed=true]")) == [side]
    }

    tab.press("t")
    wait(200ms)
    expect tab.texts(css(".mark [aria-pressed=true]")) == ["Second side"]
    tab.click("Another ladle")
    wait(600ms)
  }
}

test "the controls fit a phone, and the help opens and closes" {
  set_time_limit(30m)
  tab = open_kitchen(360, 740)
  for box in tab.bounding_boxes(css("button")) {
    expect box.x >= 0 and box.x + box.width <= 360 and 540 < box.y <= 740 - box.height
  }

  tab.click("How to make a crepe")
  expect tab.has_text(css("dialog"), "Flip the crepe")
  tab.click("Back to the griddle")
  expect tab.count(css("dialog")) == 0
}

test "on a phone that's held sideways, the buttons don't cover the verdict" {
  set_time_limit(30m)
  tab = open_kitchen(740, 360)
  hold_at(tab, 370, 180, 1.3s)
  flip_and_serve(tab)
  wait(2s)
  verdict = tab.bounding_box(css(".verdict"))
  expect not tab.bounding_boxes(css(".toolbar button")).any(box => box.overlaps(verdict))
}

test "wet batter is heard only while the sound is on" with Speaker = Ear {} {
  set_time_limit(30m)
  tab = open_kitchen()
  hold_at(tab, 480, 300, 1.3s)
  expect loudness() == 0
  tab.press("s")
  wait(200ms)
  expect loudness() > 0.1
  tab.press("s")
  wait(200ms)
  expect loudness() == 0
}
