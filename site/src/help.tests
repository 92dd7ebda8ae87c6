// The kitchen stands still while the help is open.
import test_tabs { BrowserTab, css, wait }
import ./helpers { Disc, Ear, ledger, loudness, open_kitchen, spread, wait_until_ready }
import ./sizzle { Speaker }

with test_tabs

const iron = Disc { x: 480, y: 300, radius: 200 }

fn flip_for_score(tab: BrowserTab) -> Int {
  tab.press("f")
  wait(300ms)
  tab.texts(css(".score b"))[0].to_int() else panic("a score is a number")
}

test "a crepe that waits 40 seconds for the help is as good as one that doesn't" {
  set_time_limit(96m)
  tab = open_kitchen()
  spread(tab, iron)
  tab.click("How to make a crepe")
  wait(40s)
  tab.click("Back to the griddle")
  wait(200ms)
  expect tab.texts(css(".caption")) != ["It's burning!"]
  expect 13 <= wait_until_ready(tab) <= 17
  with_help = flip_for_score(tab)
  tab.close()

  other = open_kitchen()
  spread(other, iron)
  _ = wait_until_ready(other)
  expect with_help >= 90 and (with_help - flip_for_score(other)).abs() <= 2
}

test "the ladle stops when the help opens, and pours no more until it's pressed again" {
  set_time_limit(30m)
  tab = open_kitchen()
  tab.point_at(css("canvas"), 480, 300)
  tab.pointer_down()
  wait(400ms)
  tab.press("?")
  at_opening = ledger(tab)
  wait(2s)

  // The frames before it held 23 steps, and each poured 1.6 ml.
  expect ledger(tab) == at_opening and at_opening == ["83.2 ml", "36.8 ml", "0.0 ml", "0.0 ml"]
  tab.press("escape")
  wait(1s)
  expect tab.count(css("dialog")) == 0 and ledger(tab) == at_opening

  tab.pointer_up()
  tab.pointer_down()
  wait(1.2s)
  ml = ledger(tab).filter_map(text => text.cut(' ').0.to_float())
  expect ml[0] == 0 and ml.sum().is_near(120, 0.01)
}

test "a cook waits in silence for a minute, and then rakes on" with Speaker = Ear {} {
  set_time_limit(60m)
  tab = open_kitchen()
  tab.press("s")
  wait(3s)
  before = loudness()
  tab.click("How to make a crepe")
  expect before > 0.1 and loudness() == 0
  heard = Speaker.sound_at.calls.size
  tab.set_frame_rate(2)
  wait(1m)
  expect Speaker.sound_at.calls[heard..].all(call => call.args.loudness == 0)

  tab.set_frame_rate(15)
  wait(500ms)
  tab.click("Back to the griddle")
  wait(140ms)
  expect before <= loudness() < before + 0.1

  // The sizzle grows as she spreads the batter.
  wait(2s)
  expect loudness() > before + 0.1 and tab.texts(css(".caption b")) == ["Madame Soizic"]
}
