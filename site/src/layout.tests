// The panels and the picture, in windows of many sizes. The iron and the crepe are found by their
// pixels, so these tests don't take the camera's word for where they are.
import test_tabs { BoundingBox, BrowserTab, becomes_true, css, wait }
import ./helpers {
  Disc, draw, flip_and_serve, has_dab_at, hold_at, ledger, open_kitchen, pixel, shades, spiral,
  spread, wait_until_freckled, wait_until_ready,
}

with test_tabs

data Screen { width: F64, height: F64 }

// A large window is drawn as coarsely as a small one, which is much quicker.
fn resize(tab: BrowserTab, width: Int, height: Int) -> Screen {
  tab.resize(width, height, pixel_ratio: 320 / F64(min(width, height)))
  Screen { width: F64(width), height: F64(height) }
}

fn Screen.shorter_side(self) -> F64 { min(@width, @height) }

fn Screen.holds(self, box: BoundingBox) -> Bool {
  0 <= box.x <= @width - box.width and 0 <= box.y <= @height - box.height
}

// A crepe and the heat map are warm in color. The tray, the plate and the counter aren't.
fn is_warm(tab: BrowserTab, screen: Screen, x: F64, y: F64) -> Bool {
  if not (0 <= x < screen.width and 0 <= y < screen.height) { return false }
  color = pixel(tab, x, y)
  color.r > min(color.g, color.b) + 40
}

// How far the warm color goes from a point, in one direction.
fn extent(tab: BrowserTab, screen: Screen, x: F64, y: F64, right: F64, down: F64) -> F64 {
  var reached = 0.0
  for stride in [screen.shorter_side() / 40, screen.shorter_side() / 320] {
    while is_warm(tab, screen, x + right * (reached + stride), y + down * (reached + stride)) {
      reached += stride
    }
  }

  reached
}

// The crepe on the plate, or the bare iron if its heat is showing.
fn find_disc(tab: BrowserTab, screen: Screen) -> Disc {
  draw(tab)
  (start_x, start_y) = (screen.width / 2, screen.height * 0.4)
  near_x = start_x
    + (extent(tab, screen, start_x, start_y, 1, 0) - extent(tab, screen, start_x, start_y, -1, 0))
      / 2
  (up, down) =
    (extent(tab, screen, near_x, start_y, 0, -1), extent(tab, screen, near_x, start_y, 0, 1))
  y = start_y + (down - up) / 2
  (left, right) = (extent(tab, screen, near_x, y, -1, 0), extent(tab, screen, near_x, y, 1, 0))
  Disc { x: near_x + (right - left) / 2, y, radius: (up + down + left + right) / 4 }
}

// Whether the heat map's edge is where it was. A crepe's white outline would mislead `find_disc`.
fn is_still_at(tab: BrowserTab, screen: Screen, iron: Disc) -> Bool {
  draw(tab)
  [(1.0, 0.0), (0.0, 1.0), (-1.0, 0.0), (0.0, -1.0)].all(((right, down)) => {
    (inside, outside) = (iron.radius - 2, iron.radius + 3)
    is_warm(tab, screen, iron.x + right * inside, iron.y + down * inside)
      and not is_warm(tab, screen, iron.x + right * outside, iron.y + down * outside)
  })
}

fn panels(tab: BrowserTab) -> List<BoundingBox> {
  tab.bounding_boxes(css(".masthead, .caption, .verdict, .toolbar > *"))
}

// Whether all of a disc is in the window, with none of these boxes over it.
fn is_in_view(disc: Disc, screen: Screen, boxes: [BoundingBox]) -> Bool {
  room = min(min(disc.x, screen.width - disc.x), min(disc.y, screen.height - disc.y))
  room > disc.radius + 1 and boxes.all(box => {
    across = disc.x - disc.x.clamp(box.x, box.x + box.width)
    down = disc.y - disc.y.clamp(box.y, box.y + box.height)
    across.hypot(down) > disc.radius
  })
}

// The verdict's nine figures and lines, the four amounts and the eleven buttons.
fn is_all_readable(tab: BrowserTab, screen: Screen) -> Bool {
  boxes = tab.bounding_boxes(css(".verdict :is(h2, b, q, small), .ledger dd, button"))
  boxes.size == 24 and boxes.all(box => screen.holds(box) and box.height > 10)
}

// Takes the griddle from the cook, turns on the heat map, and finds the iron by it.
fn take_over(tab: BrowserTab, screen: Screen) -> Disc {
  tab.press("n")
  tab.press("h")
  wait(600ms)
  find_disc(tab, screen)
}

test "the controls fit a phone, and the help opens and closes" {
  set_time_limit(30m)
  tab = open_kitchen(360, 740)
  for box in tab.bounding_boxes(css("button")) {
    expect box.x >= 0 and box.x + box.width <= 360 and 540 < box.y <= 740 - box.height
  }

  tab.click("How to make a crepe")
  expect tab.has_text(css("dialog"), "Flip the crepe")
  tab.click("Back to the griddle")
  expect tab.count(css("dialog")) == 0
}

test "on a phone that's held sideways, the buttons don't cover the verdict" {
  set_time_limit(30m)
  tab = open_kitchen(740, 360)
  hold_at(tab, 370, 180, 1.3s)
  flip_and_serve(tab)
  wait(2s)
  verdict = tab.bounding_box(css(".verdict"))
  expect not tab.bounding_boxes(css(".toolbar button")).any(box => box.overlaps(verdict))
}

test "on a small phone, the whole crepe shows with its verdict, from the moment that it lands" {
  set_time_limit(60m)
  tab = open_kitchen()
  screen = resize(tab, 375, 553)
  iron = take_over(tab, screen)
  tab.press("h")
  spread(tab, disc: iron)
  _ = wait_until_ready(tab)
  tab.click("Flip")
  _ = wait_until_freckled(tab)
  tab.click("Serve")
  wait(1.14s)
  landed = find_disc(tab, screen)
  wait(1.7s)
  crepe = find_disc(tab, screen)
  expect is_in_view(crepe, screen, panels(tab)) and crepe.radius * 2 >= 188
  expect landed == crepe
  expect is_all_readable(tab, screen) and tab.is_enabled("Another ladle")
  expect tab.has_text(css(".verdict"), "35 cm across")
}

test "on a small phone that's held sideways, nothing covers the iron or the crepe" {
  set_time_limit(60m)
  tab = open_kitchen()
  screen = resize(tab, 568, 320)
  iron = take_over(tab, screen)
  spread(tab, disc: iron)
  expect is_in_view(iron, screen, panels(tab))
  _ = wait_until_ready(tab)
  expect is_in_view(iron, screen, panels(tab))
  tab.click("Flip")
  _ = wait_until_freckled(tab)
  expect is_still_at(tab, screen, iron) and is_in_view(iron, screen, panels(tab))
  tab.click("Serve")
  wait(3s)
  crepe = find_disc(tab, screen)
  expect is_in_view(crepe, screen, panels(tab)) and crepe.radius * 2 >= 160
  expect tab.has_text(css(".verdict"), "35 cm across")
}

test "on the smallest phone, a side's mark shows that side, and T turns the crepe back" {
  set_time_limit(60m)
  tab = open_kitchen(has_touch: true)
  screen = resize(tab, 320, 568)
  iron = take_over(tab, screen)
  tab.press("h")
  spread(tab, disc: iron)
  _ = wait_until_ready(tab)
  tab.press("f")
  _ = wait_until_freckled(tab)

  // It's too soon, on the iron and on the way to the plate.
  tab.press("t")
  wait(200ms)
  tab.press("f")
  wait(900ms)
  tab.press("t")
  wait(1.1s)
  expect tab.texts(css(".mark [aria-pressed=true]")) == ["First side"]
  crepe = find_disc(tab, screen)
  expect is_in_view(crepe, screen, panels(tab)) and is_all_readable(tab, screen)
  expect tab.texts(css(".mark > :first-child"))
    == ["Roundness", "Evenness", "First side", "Second side"]
  (spiral, words) = (shades(tab, crepe), tab.texts(css(".verdict, .ledger")))
  best = tab.stored(:local, "best score")

  // Most of it is paler than nearly all of the spiral, and the rest is freckles.
  tab.tap("Second side")
  wait(600ms)
  freckled = shades(tab, crepe)
  expect freckled[50] > spiral[85] and freckled[5] < freckled[50] - 50
  expect is_in_view(find_disc(tab, screen), screen, panels(tab))
  expect tab.texts(css(".mark [aria-pressed=true]")) == ["Second side"]

  tab.press("t")
  wait(600ms)
  expect shades(tab, crepe) == spiral
  expect tab.texts(css(".verdict, .ledger")) == words and tab.stored(:local, "best score") == best
}

test "on the smallest phone, a finger knocks a dab to where it tapped, and the view stays put" {
  set_time_limit(60m)
  tab = open_kitchen(has_touch: true)
  screen = resize(tab, 320, 568)
  iron = take_over(tab, screen)
  tab.tap("Low")
  tab.finger_down(css("canvas"), iron.x, iron.y)
  wait(1.3s)
  spiral(iron, 1, 1s, 0.25, (x, y) => tab.finger_move(css("canvas"), x, y))
  tab.finger_up()
  tab.finger_down(css("canvas"), iron.x + 0.75 * iron.radius, iron.y)
  tab.finger_up()
  wait(200ms)
  tab.tap("On the rake")
  wait(200ms)
  expect ledger(tab) == ["0.0 ml", "120.0 ml", "0.0 ml", "0.0 ml"]
  expect is_still_at(tab, screen, iron) and is_in_view(iron, screen, panels(tab))

  tab.press("h")
  wait(300ms)
  draw(tab)
  expect has_dab_at(tab, iron, 0.75, 0)
}

test "a cook's name doesn't cover the iron, and her verdict doesn't cover her crepe" {
  set_time_limit(60m)
  tab = open_kitchen()
  screen = resize(tab, 320, 568)
  wait(3s)
  expect tab.texts(css(".caption b")) == ["Madame Soizic"]
  while_she_cooks = panels(tab)
  wait(31s)
  expect tab.texts(css(".verdict h2")) == ["Madame Soizic"]
  expect is_in_view(find_disc(tab, screen), screen, panels(tab))
  expect is_in_view(take_over(tab, screen), screen, while_she_cooks)
}

test "the crepe and its verdict show before and after the phone is turned" {
  set_time_limit(60m)
  tab = open_kitchen()
  spread(tab, disc: take_over(tab, resize(tab, 390, 844)))
  tab.press("h")
  flip_and_serve(tab)
  wait(3s)
  for (width, height) in [(390, 844), (844, 390)] {
    screen = resize(tab, width, height)
    expect is_in_view(find_disc(tab, screen), screen, panels(tab)) and is_all_readable(tab, screen)
  }
}

const windows: List<(Int, Int)> = [
  (320, 568), (360, 640), (375, 667), (390, 844), (600, 800), (768, 1024), (1080, 1920),
].flat_map(((short, long)) => [(short, long), (long, short)]) + [(375, 553), (390, 664)]

// Whether every panel is in the window, holds its words, and is clear of the others.
fn is_roomy(tab: BrowserTab, screen: Screen) -> Bool {
  boxes = panels(tab)
  boxes.all(box => screen.holds(box) and boxes.count(other => other.overlaps(box)) == 1)
    and not tab.overflows_horizontally(css(".masthead, .ledger div, .caption, .verdict, .mark"))
}

// `irons` has a disc as wide as the iron for each window, wherever the crepe is.
fn windows_that_hide(tab: BrowserTab, irons: [Disc]) -> List<(Int, Int)> {
  var hiding = List<(Int, Int)>()
  for k, (width, height) in windows {
    screen = resize(tab, width, height)
    is_right = is_in_view(irons[k], screen, panels(tab))
      and irons[k].radius * 2 * 35 / 40 >= screen.shorter_side() / 2
      and is_roomy(tab, screen)
      and (tab.count(css(".verdict")) == 0 or is_all_readable(tab, screen))
    if not is_right { hiding.push((width, height)) }
  }

  hiding
}

fn call_gaspard(tab: BrowserTab) {
  for _ in 0..4 { tab.press("w") }
  wait(200ms)
  expect tab.texts(css(".caption b")) == ["Gaspard, in no hurry"]  // His is the longest name.
}

// The ladle pours only within 0.89 of the iron's radius, so these taps find that circle.
fn pours_where_it_points(tab: BrowserTab, iron: Disc) -> Bool {
  tab.press("n")
  [(0.92, "120.0 ml"), (0.86, "113.6 ml")].all(((part, left)) => {
    for (right, down) in [(1.0, 0.0), (0.0, 1.0), (-1.0, 0.0), (0.0, -1.0)] {
      hold_at(tab, iron.x + right * part * iron.radius, iron.y + down * part * iron.radius, 0ms)
    }

    wait(350ms)
    ledger(tab)[0] == left
  })
}

test "from a small phone to a desktop, the iron is large and uncovered, and the pointer finds it" {
  set_time_limit(96m)
  tab = open_kitchen(has_touch: true)  // The buttons are larger for a finger.
  _ = take_over(tab, resize(tab, 320, 568))
  irons = windows.map(((width, height)) => find_disc(tab, resize(tab, width, height)))
  expect windows_that_hide(tab, irons) == []
  call_gaspard(tab)
  expect windows_that_hide(tab, irons) == []

  tab.press("n")
  wait(200ms)
  _ = resize(tab, 320, 568)
  spread(tab, disc: irons[0])
  expect becomes_true(10s, () => tab.has_text(css(".caption"), "It's setting."))
  expect windows_that_hide(tab, irons) == []

  tab.press("f")
  wait(1.4s)
  expect tab.has_text(css(".caption"), "Let the other side freckle.")
  expect windows_that_hide(tab, irons) == []

  tab.press("h")
  expect windows_that_hide(tab, irons) == []
  for k, (width, height) in windows {
    _ = resize(tab, width, height)
    expect pours_where_it_points(tab, irons[k])
  }
}

test "from a small phone to a desktop, a finger can knock, and the figure doesn't move the others" {
  set_time_limit(96m)
  tab = open_kitchen(has_touch: true)
  for (width, height) in windows {
    // Every window has the iron at its middle, so a stroke across that wets the rake.
    screen = resize(tab, width, height)
    tab.press("n")
    tab.finger_down(css("canvas"), screen.width / 2, screen.height / 2)
    wait(1.4s)
    tab.finger_move(css("canvas"), screen.width / 2 + screen.shorter_side() / 8, screen.height / 2)
    wait(200ms)
    tab.finger_up()
    expect ledger(tab)[2] != "0.0 ml" and is_roomy(tab, screen)

    (figure, labels) =
      (tab.bounding_box(css(".ledger .rake")), tab.bounding_boxes(css(".ledger dt")))
    expect screen.holds(figure) and min(figure.width, figure.height) >= 44
    tab.tap("On the rake")
    wait(200ms)
    expect ledger(tab)[2] == "0.0 ml" and tab.bounding_boxes(css(".ledger dt")) == labels
  }
}

test "from a small phone to a desktop, a crepe as wide as the iron would show with its verdict" {
  set_time_limit(96m)
  tab = open_kitchen(has_touch: each(false, true))
  spread(tab, disc: take_over(tab, resize(tab, 320, 568)))
  flip_and_serve(tab)
  wait(2s)
  expect tab.has_text(css(".verdict"), "35 cm across")
  widest = windows.map(((width, height)) => {
    crepe = find_disc(tab, resize(tab, width, height))
    Disc { ..crepe, radius: crepe.radius * 40 / 35 }
  })

  expect windows_that_hide(tab, widest) == []
  tab.press("h")
  expect windows_that_hide(tab, widest) == []

  tab.press("h")
  tab.click("High")
  call_gaspard(tab)
  expect becomes_true(60s, () => tab.count(css(".verdict")) == 1)
  expect windows_that_hide(tab, widest) == []
}
