// The warnings, as the page shows them. rules/advice.tests and rules/verdict.tests have more hands.
import math { tau }
import test_tabs { BrowserTab, css, wait }
import ./helpers { Disc, hold_at, ledger, open_kitchen }

with test_tabs

const iron = Disc { x: 480, y: 300, radius: 200 }

fn advice(tab: BrowserTab) -> Text { tab.texts(css(".caption"))[0] }

// A spiral from a tenth of the way to the rim. Returns the advice at each frame of it.
fn rake(tab: BrowserTab, turns: Int, seconds: Int, reach: F64) -> List<Text> {
  var seen = List<Text>()
  for frame in 0..=seconds * 15 {
    progress = F64(frame) / F64(seconds * 15)
    (angle, radius) = (progress * F64(turns) * tau, (0.1 + progress * (reach - 0.1)) * iron.radius)
    tab.point_at(css("canvas"), iron.x + radius * angle.cos(), iron.y + radius * angle.sin())
    if frame == 0 { tab.pointer_down() }
    seen.push(advice(tab))
    wait(1s / 15)
  }

  tab.pointer_up()
  seen
}

test "after a narrow spiral, the warning shows all through a second one" {
  set_time_limit(60m)
  tab = open_kitchen()
  hold_at(tab, iron.x, iron.y, 1.4s)
  expect rake(tab, 4, 5, 0.5)[0] == "Drag round and round, from the middle outward."
  wait(300ms)
  expect (ledger(tab)[2].cut(' ').0.to_float() else 120) < 4  // 2 ml of that is the wet coat.
  expect rake(tab, 4, 5, 0.5).all(words => {
    words == "It's setting. The rake will tear the dull patches."
  })
}

test "a second side that's two fifths black is said to burn, and is marked as charcoal" {
  set_time_limit(96m)
  tab = open_kitchen()
  tab.click("High")
  hold_at(tab, iron.x + 0.7 * iron.radius, iron.y, 1.3s)
  wait(3s)
  _ = rake(tab, 2, 3, 0.9)
  wait(15s)
  tab.press("f")
  wait(26.2s)
  expect advice(tab) == "It's burning!"
  tab.press("f")
  wait(200ms)
  expect tab.texts(css(".verdict q")) == ["The second side is charcoal. Serve it much sooner."]
  expect tab.texts(css(".mark b"))[3] == "67"
}
