// What the page's tests share.
import math { tau }
import test_tabs { BrowserTab, TestColor, css, open_blank_tab, wait }
import ./sizzle { Speaker }

// In this window, the griddle's center is at (480, 300) and its radius is 200 pixels.
pub fn open_kitchen(width: Int = 960, height: Int = 600, has_touch: Bool = false) -> BrowserTab {
  tab = open_blank_tab()
  if has_touch { tab.add_touch_screen() }
  tab.add_gpu()
  tab.set_reduced_motion(true)  // The main button's pulse is slow to draw on a test's GPU.
  tab.resize(width, height)
  tab.set_frame_rate(15)
  tab.visit("/")
  tab.set_gpu_drawing(false)
  wait(200ms)
  tab
}

// A test's GPU is slow, so it only draws when someone is about to look.
pub fn draw(tab: BrowserTab) {
  tab.set_gpu_drawing(true)
  wait(140ms)
  tab.set_gpu_drawing(false)
}

pub fn pixel(tab: BrowserTab, x: F64, y: F64) -> TestColor { tab.color_at(css("canvas"), x, y) }

pub fn hold_at(tab: BrowserTab, x: F64, y: F64, time: Duration) {
  tab.point_at(css("canvas"), x, y)
  tab.pointer_down()
  wait(time)
  tab.pointer_up()
}

pub fn ledger(tab: BrowserTab) -> List<Text> { tab.texts(css(".ledger dd")) }

// A circle in the window, in pixels.
pub data Disc { x: F64, y: F64, radius: F64 }

// Pours in the middle, and rakes four turns in five seconds, which makes a crepe of 35 cm.
pub fn spread(tab: BrowserTab, iron: Disc) {
  tab.point_at(css("canvas"), iron.x, iron.y)
  tab.pointer_down()
  wait(1.3s)
  for frame in 0..=75 {
    progress = F64(frame) / 75
    (angle, radius) = (progress * 4 * tau, (0.1 + progress * 0.65) * iron.radius)
    tab.point_at(css("canvas"), iron.x + radius * angle.cos(), iron.y + radius * angle.sin())
    wait(1s / 15)
  }

  tab.pointer_up()
}

// Spirals out at one turn a second, to a part of the way to the rim.
pub fn spiral(disc: Disc, turns: Int, reach: F64, move_to: fn(F64, F64)) {
  for frame in 0..=turns * 15 {
    angle = F64(frame) / 15 * tau
    radius = (0.1 + (reach - 0.1) * F64(frame) / F64(turns * 15)) * disc.radius
    move_to(disc.x + radius * angle.cos(), disc.y + radius * angle.sin())
    wait(1s / 15)
  }
}

// The color at a place that's given in the iron's radii.
pub fn color_on(tab: BrowserTab, disc: Disc, x: F64, y: F64) -> TestColor {
  pixel(tab, disc.x + x * disc.radius, disc.y + y * disc.radius)
}

// Batter is warm in color. The iron is gray, and so is the steam that drifts over it.
pub fn is_bare(color: TestColor) -> Bool { color.r < color.b + 10 }

fn is_batter(color: TestColor) -> Bool { color.r > 130 and color.r > color.b + 20 }

// Whether batter covers a circle of 3.2 cm, and bare iron lies above and below one of 5.6 cm.
pub fn has_dab_at(tab: BrowserTab, disc: Disc, x: F64, y: F64) -> Bool {
  [(0.0, 0.0), (0.08, 0.0), (-0.08, 0.0), (0.0, 0.08), (0.0, -0.08)].all(((right, down)) => {
    is_batter(color_on(tab, disc, x + right, y + down))
  }) and [0.14, -0.14].all(down => is_bare(color_on(tab, disc, x, y + down)))
}

// Returns how many seconds it took.
pub fn wait_until_told(tab: BrowserTab, advice: Str) -> F64 {
  for fifths in 0..150 {
    if tab.texts(css(".caption")) == [advice] { return F64(fifths) / 5 }
    wait(200ms)
  }

  panic("the advice never came")
}

pub fn wait_until_ready(tab: BrowserTab) -> F64 {
  wait_until_told(tab, "It smells ready. Flip it!")
}

pub fn wait_until_freckled(tab: BrowserTab) -> F64 { wait_until_told(tab, "It's ready. Serve it!") }

// Serves the crepe just after it has landed, without waiting for it to reach the plate.
pub fn flip_and_serve(tab: BrowserTab) {
  tab.press("f")
  wait(1.4s)
  tab.press("f")
}

pub data Ear {}

pub Ear is Speaker {
  fn sound_at(self, _loudness: F64) {}
}

pub fn loudness() -> F64 {
  Speaker.sound_at.calls.last()?.args.loudness else panic("nothing was played")
}
