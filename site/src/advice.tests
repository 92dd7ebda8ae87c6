// The warnings, as the page shows them. rules/advice.tests and rules/verdict.tests have more hands.
import test_tabs { BrowserTab, css, wait }
import ./helpers { hold_at, iron, ml, open_kitchen, spiral }

with test_tabs

fn advice(tab: BrowserTab) -> Text { tab.texts(css(".caption"))[0] }

// Puts the rake down for one spiral. Returns the advice at each frame of it.
fn stroke(tab: BrowserTab, turns: Int, time: Duration, reach: F64) -> List<Text> {
  var seen = List<Text>()
  spiral(iron, turns, time, reach, (x, y) => {
    tab.point_at(css("canvas"), x, y)
    if seen.is_empty() { tab.pointer_down() }
    seen.push(advice(tab))
  })

  tab.pointer_up()
  seen
}

test "after a narrow spiral, the warning shows all through a second one" {
  set_time_limit(60m)
  tab = open_kitchen()
  hold_at(tab, iron.x, iron.y, 1.4s)
  expect stroke(tab, 4, 5s, 0.5)[0] == "Drag round and round, from the middle outward."
  wait(300ms)
  expect ml(tab).on_rake < 4  // 2 ml of that is the wet coat.
  expect stroke(tab, 4, 5s, 0.5).all(words => {
    words == "It's setting. The rake will tear the dull patches."
  })
}

test "a second side that's two fifths black is said to burn, and is marked as charcoal" {
  set_time_limit(96m)
  tab = open_kitchen()
  tab.click("High")
  hold_at(tab, iron.x + 0.7 * iron.radius, iron.y, 1.3s)
  wait(3s)
  _ = stroke(tab, 2, 3s, 0.9)
  wait(15s)
  tab.press("f")
  wait(26.2s)
  expect advice(tab) == "It's burning!"
  tab.press("f")
  wait(200ms)
  expect tab.texts(css(".verdict q")) == ["The second side is charcoal. Serve it much sooner."]
  expect tab.texts(css(".mark b"))[3] == "67"
}
