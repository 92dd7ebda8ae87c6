import test_tabs { BrowserTab, TestColor, css, open_blank_tab, wait }

with test_tabs

// In this window, the griddle's center is at (480, 300) and its radius is 200 pixels.
fn open_kitchen(width: Int = 960, height: Int = 600) -> BrowserTab {
  tab = open_blank_tab()
  tab.add_gpu()
  tab.resize(width, height)
  tab.set_frame_rate(15)
  tab.visit("/")
  tab.set_gpu_drawing(false)
  wait(200ms)
  tab
}

// A test's GPU is slow, so it only draws when someone is about to look.
fn draw(tab: BrowserTab) {
  tab.set_gpu_drawing(true)
  wait(140ms)
  tab.set_gpu_drawing(false)
}

fn pixel(tab: BrowserTab, x: F64, y: F64) -> TestColor { tab.color_at(css("canvas"), x, y) }

fn hold_at(tab: BrowserTab, x: F64, y: F64, time: Duration) {
  tab.point_at(css("canvas"), x, y)
  tab.pointer_down()
  wait(time)
  tab.pointer_up()
}

fn is_iron(color: TestColor) -> Bool {
  max(color.r, max(color.g, color.b)) < 90 and color.b < color.r + 10
}

fn is_batter(color: TestColor) -> Bool {
  color.r > 190 and color.g > 170 and color.b < color.r - 20
}

test "batter lands on the griddle under the pointer" {
  tab = open_kitchen()
  hold_at(tab, 540, 340, 1.5s)
  draw(tab)
  expect is_batter(pixel(tab, 570, 370))
  expect is_iron(pixel(tab, 400, 220))
  counter = pixel(tab, 230, 330)
  expect counter.b > counter.g > counter.r + 20
}
