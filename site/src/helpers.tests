// What the page's tests share.
import math { tau }
import test_tabs { BrowserTab, TestColor, css, open_blank_tab, wait }
import ./sizzle { Speaker }

const frames_per_second = 15

// A circle in the window, in pixels.
pub data Disc { x: F64, y: F64, radius: F64 }

// Where the iron is in a window of 960 by 600.
pub const iron = Disc { x: 480, y: 300, radius: 200 }

pub fn open_kitchen(width: Int = 960, height: Int = 600, has_touch: Bool = false) -> BrowserTab {
  tab = open_blank_tab()
  if has_touch { tab.add_touch_screen() }
  tab.add_gpu()
  tab.set_reduced_motion(true)  // The main button's pulse is slow to draw on a test's GPU.
  tab.resize(width, height)
  tab.set_frame_rate(frames_per_second)
  tab.visit("/")
  tab.set_gpu_drawing(false)
  wait(200ms)
  tab
}

// Half as many pixels each way are much quicker to draw.
pub fn open_coarse_kitchen() -> BrowserTab {
  tab = open_kitchen()
  tab.resize(960, 600, pixel_ratio: 0.5)
  tab
}

pub fn press_at(tab: BrowserTab, x: F64, y: F64) {
  tab.point_at(css("canvas"), x, y)
  tab.pointer_down()
}

pub fn hold_at(tab: BrowserTab, x: F64, y: F64, time: Duration) {
  press_at(tab, x, y)
  wait(time)
  tab.pointer_up()
}

// Pours the whole ladle in the middle, and leaves the pointer down.
pub fn pour(tab: BrowserTab, disc: Disc = iron) {
  press_at(tab, disc.x, disc.y)
  wait(1.3s)
}

// Goes from a tenth of the way to the rim out to `reach`, with one move in each frame.
pub fn spiral(disc: Disc, turns: Int, time: Duration, reach: F64, move_to: fn(F64, F64)) {
  frames = time.ms() * frames_per_second / 1000
  for frame in 0..=frames {
    progress = F64(frame) / F64(frames)
    (angle, radius) = (progress * F64(turns) * tau, (0.1 + progress * (reach - 0.1)) * disc.radius)
    move_to(disc.x + radius * angle.cos(), disc.y + radius * angle.sin())
    wait(1s / frames_per_second)
  }
}

// A spiral with a pointer that's down already, and stays down.
pub fn rake(tab: BrowserTab, turns: Int, time: Duration, reach: F64, disc: Disc = iron) {
  spiral(disc, turns, time, reach, (x, y) => tab.point_at(css("canvas"), x, y))
}

// Pours, rakes four turns in five seconds and lifts, which makes a good crepe of 35 cm.
pub fn spread(tab: BrowserTab, disc: Disc = iron) {
  pour(tab, disc: disc)
  rake(tab, 4, 5s, 0.75, disc: disc)
  tab.pointer_up()
}

// A quicker crepe. The rake then goes back to the counter, where it hides nothing.
pub fn spread_on_a_high_flame(tab: BrowserTab) {
  tab.click("High")
  pour(tab)
  rake(tab, 4, 4s, 0.75)
  tab.pointer_up()
  tab.point_at(css("canvas"), 100, 250)
  wait(500ms)
}

// Returns how many seconds it took.
pub fn wait_until_told(tab: BrowserTab, advice: Str) -> F64 {
  for fifths in 0..150 {
    if tab.texts(css(".caption")) == [advice] { return F64(fifths) / 5 }
    wait(200ms)
  }

  panic("the advice never came")
}

pub fn wait_until_ready(tab: BrowserTab) -> F64 {
  wait_until_told(tab, "It smells ready. Flip it!")
}

pub fn wait_until_freckled(tab: BrowserTab) -> F64 { wait_until_told(tab, "It's ready. Serve it!") }

// Serves the crepe just after it has landed, without waiting for it to reach the plate.
pub fn flip_and_serve(tab: BrowserTab) {
  tab.press("f")
  wait(1.4s)
  tab.press("f")
}

// Flips and serves when told to, and waits for the verdict.
pub fn finish(tab: BrowserTab) {
  _ = wait_until_ready(tab)
  tab.press("f")
  _ = wait_until_freckled(tab)
  tab.press("f")
  wait(200ms)
}

pub fn score(tab: BrowserTab) -> Int {
  tab.texts(css(".score b"))[0].to_int() else panic("a score is a number")
}

// The four figures, as they're shown.
pub fn ledger(tab: BrowserTab) -> List<Text> { tab.texts(css(".ledger dd")) }

pub data Milliliters { in_ladle: F64, on_griddle: F64, on_rake: F64, over_edge: F64 }

pub fn ml(tab: BrowserTab) -> Milliliters {
  amounts = ledger(tab).filter_map(text => text.cut(' ').0.to_float())
  [in_ladle, on_griddle, on_rake, over_edge] = amounts else panic("there are four amounts")
  Milliliters { in_ladle, on_griddle, on_rake, over_edge }
}

// A test's GPU is slow, so it only draws when someone is about to look.
pub fn draw(tab: BrowserTab) {
  tab.set_gpu_drawing(true)
  wait(140ms)
  tab.set_gpu_drawing(false)
}

pub fn pixel(tab: BrowserTab, x: F64, y: F64) -> TestColor { tab.color_at(css("canvas"), x, y) }

// The color at a place that's given in the iron's radii.
pub fn color_on(tab: BrowserTab, disc: Disc, x: F64, y: F64) -> TestColor {
  pixel(tab, disc.x + x * disc.radius, disc.y + y * disc.radius)
}

// The iron is gray, and so is the steam that drifts over it.
pub fn is_bare(color: TestColor) -> Bool { color.r < color.b + 10 }

// Bare iron with no steam over it, which is dark as well as gray.
pub fn is_iron(color: TestColor) -> Bool {
  max(color.r, max(color.g, color.b)) < 90 and color.b < color.r + 10
}

pub fn is_wood_or_copper(color: TestColor) -> Bool {
  color.r > 130 and color.r > color.g + 25 > color.b + 50
}

// Batter is warm in color, whether it's raw or browned.
fn is_batter(color: TestColor) -> Bool { color.r > 130 and color.r > color.b + 20 }

// The color of batter that hasn't browned.
pub fn is_cream(color: TestColor) -> Bool {
  color.r > 190 and color.g > 170 and color.b < color.r - 20
}

// Whether batter covers a circle of 3.2 cm, and bare iron lies above and below one of 5.6 cm.
pub fn has_dab_at(tab: BrowserTab, disc: Disc, x: F64, y: F64) -> Bool {
  [(0.0, 0.0), (0.08, 0.0), (-0.08, 0.0), (0.0, 0.08), (0.0, -0.08)].all(((right, down)) => {
    is_batter(color_on(tab, disc, x + right, y + down))
  }) and [0.14, -0.14].all(down => is_bare(color_on(tab, disc, x, y + down)))
}

// How bright the crepe is, at 100 points spread over its middle, from the darkest up.
pub fn shades(tab: BrowserTab, crepe: Disc) -> List<Int> {
  draw(tab)
  List
    .filled_by(100, k => {
      (angle, radius) = (F64(k) * 2.4, (F64(k) / 100).sqrt() * crepe.radius * 0.8)
      Int(pixel(tab, crepe.x + radius * angle.cos(), crepe.y + radius * angle.sin()).g)
    })
    .sorted()
}

pub data Ear {}

pub Ear is Speaker {
  fn sound_at(self, _loudness: F64) {}
}

pub fn loudness() -> F64 {
  Speaker.sound_at.calls.last()?.args.loudness else panic("nothing was played")
}
