import math { tau }
import test_tabs { BrowserTab, TestColor, css, open_blank_tab, wait }

with test_tabs

// In this window, the griddle's center is at (480, 300) and its radius is 200 pixels.
fn open_kitchen(width: Int = 960, height: Int = 600) -> BrowserTab {
  tab = open_blank_tab()
  tab.add_gpu()
  tab.resize(width, height)
  tab.set_frame_rate(15)
  tab.visit("/")
  tab.set_gpu_drawing(false)
  wait(200ms)
  tab
}

// A test's GPU is slow, so it only draws when someone is about to look.
fn draw(tab: BrowserTab) {
  tab.set_gpu_drawing(true)
  wait(140ms)
  tab.set_gpu_drawing(false)
}

fn pixel(tab: BrowserTab, x: F64, y: F64) -> TestColor { tab.color_at(css("canvas"), x, y) }

fn hold_at(tab: BrowserTab, x: F64, y: F64, time: Duration) {
  tab.point_at(css("canvas"), x, y)
  tab.pointer_down()
  wait(time)
  tab.pointer_up()
}

// Spirals out from the middle at one turn a second, and leaves the rake down.
fn sweep(tab: BrowserTab, turns: Int, to_radius: F64) {
  for frame in 0..=turns * 15 {
    angle = F64(frame) / 15 * tau
    radius = 20 + (to_radius - 20) * F64(frame) / F64(turns * 15)
    tab.point_at(css("canvas"), 480 + radius * angle.cos(), 300 + radius * angle.sin())
    if frame == 0 { tab.pointer_down() }
    wait(1s / 15)
  }
}

fn is_wood_or_copper(color: TestColor) -> Bool {
  color.r > 130 and color.r > color.g + 25 > color.b + 50
}

fn is_iron(color: TestColor) -> Bool {
  max(color.r, max(color.g, color.b)) < 90 and color.b < color.r + 10
}

fn is_batter(color: TestColor) -> Bool {
  color.r > 190 and color.g > 170 and color.b < color.r - 20
}

test "batter lands on the griddle under the pointer" {
  set_time_limit(4m)
  tab = open_kitchen()
  hold_at(tab, 540, 340, 1.5s)
  draw(tab)
  expect is_batter(pixel(tab, 570, 370))
  expect is_iron(pixel(tab, 400, 220))
  counter = pixel(tab, 230, 330)
  expect counter.b > counter.g > counter.r + 20
}

test "the ladle and then the rake come to the pointer, and spills show in the tray" {
  set_time_limit(4m)
  tab = open_kitchen()
  hold_at(tab, 230, 330, 100ms)  // This takes the griddle from the cook.
  tab.point_at(css("canvas"), 640, 300)
  wait(1s)
  draw(tab)
  expect is_batter(pixel(tab, 590, 280)) and is_wood_or_copper(pixel(tab, 540, 342))
  expect not is_batter(pixel(tab, 695, 300))

  hold_at(tab, 640, 300, 1.3s)
  tab.point_at(css("canvas"), 380, 300)
  wait(1s)
  draw(tab)
  expect is_wood_or_copper(pixel(tab, 340, 300)) and is_iron(pixel(tab, 340, 280))
  expect is_batter(pixel(tab, 695, 300)) and not is_batter(pixel(tab, 265, 300))
}

test "a flipped crepe lies on the plate, browned side up" {
  set_time_limit(4m)
  tab = open_kitchen()
  hold_at(tab, 480, 300, 1.3s)
  sweep(tab, 4, 150)
  tab.pointer_up()
  wait(18s)
  tab.press("space")
  wait(2s)
  draw(tab)
  expect is_wood_or_copper(pixel(tab, 400, 360))
  glaze = pixel(tab, 400, 501)
  expect min(glaze.r, glaze.b) > 190
}
