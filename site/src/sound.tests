// The sizzle's button, and the loudness that the page asks for.
import test_tabs { wait }
import ./helpers { Ear, hold_at, loudness, open_kitchen }
import ./sizzle { Speaker }

with test_tabs

test "the sound is off until it's asked for" {
  set_time_limit(30m)
  tab = open_kitchen()
  expect tab.attribute("Hear the sizzle", "aria-pressed") == "false"
  tab.click("Hear the sizzle")
  wait(1s)
  expect tab.attribute("Hear the sizzle", "aria-pressed") == "true"
  tab.press("s")
  expect tab.attribute("Hear the sizzle", "aria-pressed") == "false"
}

test "wet batter is heard only while the sound is on" with Speaker = Ear {} {
  set_time_limit(30m)
  tab = open_kitchen()
  hold_at(tab, 480, 300, 1.3s)
  expect loudness() == 0
  tab.press("s")
  wait(200ms)
  expect loudness() > 0.1
  tab.press("s")
  wait(200ms)
  expect loudness() == 0
}
