// What the page shows when the rake is knocked. rules/knock.tests has the dab's exact cells.
import test_tabs { BrowserTab, css, wait }
import ./helpers {
  color_on, draw, finish, has_dab_at, hold_at, iron, is_bare, ledger, ml, open_coarse_kitchen,
  open_kitchen, pour, press_at, rake, score, spiral,
}

with test_tabs

const wet_rake: List<Text> = ["0.0 ml", "118.0 ml", "2.0 ml", "0.0 ml"]
const clean_rake: List<Text> = ["0.0 ml", "120.0 ml", "0.0 ml", "0.0 ml"]

// Pours the whole ladle in the middle, on a low flame, and leaves the pointer down.
fn open_and_pour() -> BrowserTab {
  tab = open_coarse_kitchen()
  tab.click("Low")
  pour(tab)
  tab
}

// A small crepe, and a wet rake that has been lifted.
fn open_with_one_turn() -> BrowserTab {
  tab = open_and_pour()
  rake(tab, 1, 1s, 0.25)
  tab.pointer_up()
  wait(200ms)
  tab
}

// The rake goes back to the counter, where it hides nothing.
fn move_away(tab: BrowserTab) { tab.point_at(css("canvas"), 100, 400) }

fn knock(tab: BrowserTab) {
  tab.press("k")
  wait(200ms)
}

test "K empties the rake once, and the crepe scores about what it would have" {
  set_time_limit(96m)
  scores = [true, false].map(knocks => {
    tab = open_and_pour()
    rake(tab, 4, 4s, 0.75)
    tab.pointer_up()
    wait(200ms)
    expect ledger(tab) == wet_rake
    for _ in 0..2 {
      if knocks { tab.press("k") }
      wait(200ms)
      expect ledger(tab) == if knocks { clean_rake } else { wet_rake }
    }

    wait(10s)  // A low flame is slow.
    finish(tab)
    expect tab.has_text(css(".verdict"), "35 cm across")
    points = score(tab)
    tab.close()
    points
  })

  expect (scores[0] - scores[1]).abs() <= 3
}

// How many of 20 points along the resting rake's edge have batter on them.
fn wet_points_on_rake(tab: BrowserTab) -> Int {
  List.filled_by(20, k => F64(k - 10) * 0.02).count(along => {
    color_on(tab, iron, 1.3 + along * 0.6 - 0.016, -0.82 + along * 0.8 + 0.012).b > 130
  })
}

test "a dab appears where the rake was tapped, sets, and lies opposite after the flip" {
  set_time_limit(60m)
  tab = open_with_one_turn()
  hold_at(tab, 630, 300, 100ms)
  move_away(tab)
  wait(500ms)
  draw(tab)
  coat = wet_points_on_rake(tab)
  expect is_bare(color_on(tab, iron, 0.75, 0))
  knock(tab)
  draw(tab)
  expect has_dab_at(tab, iron, 0.75, 0) and ledger(tab) == clean_rake
  expect coat > 5 and wet_points_on_rake(tab) == 0
  wet = color_on(tab, iron, 0.75, 0)

  wait(20s)
  draw(tab)
  expect color_on(tab, iron, 0.75, 0).b < wet.b - 20
  tab.press("f")
  wait(1.4s)
  draw(tab)
  expect has_dab_at(tab, iron, -0.75, 0) and is_bare(color_on(tab, iron, 0.75, 0))
}

test "after a tap on the rim, the whole dab lands just inside it" {
  set_time_limit(30m)
  tab = open_with_one_turn()
  hold_at(tab, 680, 300, 100ms)
  move_away(tab)
  wait(500ms)
  knock(tab)
  expect ledger(tab) == clean_rake
  draw(tab)
  expect has_dab_at(tab, iron, 0.89, 0) and is_bare(color_on(tab, iron, 0.75, 0))
}

test "within one frame, a dab goes to the tap before the knock, and not to the one after it" {
  set_time_limit(30m)
  tab = open_with_one_turn()
  hold_at(tab, 630, 300, 0ms)
  tab.press("k")
  hold_at(tab, 330, 300, 0ms)
  move_away(tab)
  wait(500ms)
  draw(tab)
  expect has_dab_at(tab, iron, 0.75, 0) and is_bare(color_on(tab, iron, -0.75, 0))
}

test "a flip that comes in the same frame as a tap and a knock waits for them" {
  set_time_limit(30m)
  tab = open_with_one_turn()
  hold_at(tab, 630, 300, 0ms)
  for key in ["k", "f"] { tab.press(key) }
  wait(200ms)
  expect ledger(tab)[2] == "0.0 ml" and tab.is_disabled("Serve")
}

test "a stroke goes on through a knock, and wets the rake for another" {
  set_time_limit(30m)
  tab = open_and_pour()
  rake(tab, 1, 1s, 0.25)
  expect ml(tab).on_rake > 1
  knock(tab)
  expect ml(tab).on_rake < 0.5  // It's standing in the dab, and gets wet again at once.
  rake(tab, 1, 1s, 0.25)
  expect ml(tab).on_rake > 1
  tab.pointer_up()
  knock(tab)
  expect ledger(tab) == clean_rake
}

test "K does nothing with the help open, in the air, on the second side or on the plate" {
  set_time_limit(30m)
  tab = open_and_pour()
  rake(tab, 4, 4s, 0.75)
  tab.pointer_up()
  tab.press("?")
  expect tab.has_text(css("dialog ol"), "press K")
  expect tab.has_text(css("dialog dl"), "Knock the batter off the rake")
  knock(tab)
  tab.press("escape")
  wait(200ms)
  expect ledger(tab) == wet_rake

  tab.press("f")
  for (pause, has_landed) in [(200ms, false), (1s, true)] {
    wait(pause)
    knock(tab)
    expect ledger(tab)[2] == "2.0 ml" and tab.is_enabled("Serve") == has_landed
  }

  tab.press("f")
  wait(1.4s)
  knock(tab)
  expect ledger(tab)[2] == "2.0 ml" and tab.count(css(".verdict")) == 1
}

// The figures while Madame Soizic rakes, and then halfway through the player's pour and after it.
fn figures_while_waiting(knocks: Bool) -> List<List<Text>> {
  tab = open_kitchen()
  wait(4s)
  if knocks { tab.press("k") }
  wait(200ms)
  var seen: List<List<Text>> = [ledger(tab)]
  expect tab.texts(css(".caption b")) == ["Madame Soizic"] and ml(tab).on_rake == 2

  press_at(tab, iron.x, iron.y)
  wait(600ms)
  if knocks { tab.press("k") }
  for pause in [200ms, 800ms] {
    wait(pause)
    seen.push(ledger(tab))
  }

  tab.close()
  seen
}

test "K does nothing while Madame Soizic rakes, or halfway through a pour" {
  set_time_limit(30m)
  expect figures_while_waiting(knocks: true) == figures_while_waiting(knocks: false)
}

fn looks_like_button(tab: BrowserTab) -> Bool { tab.count(css(".ledger button")) == 1 }

// This works whether or not it looks like a button.
fn press_figure(tab: BrowserTab) {
  tab.point_at(css(".ledger .rake"), 150, 12)
  tab.pointer_down()
  tab.pointer_up()
  wait(200ms)
}

test "the rake's figure is a button just while a knock would do something, and else takes no press" {
  set_time_limit(30m)
  tab = open_kitchen()
  wait(4s)
  expect ml(tab).on_rake == 2 and not looks_like_button(tab)
  press_figure(tab)
  expect ml(tab).on_rake == 2 and tab.texts(css(".caption b")) == ["Madame Soizic"]

  press_at(tab, iron.x, iron.y)
  wait(600ms)
  expect not looks_like_button(tab)
  wait(700ms)
  rake(tab, 1, 1s, 0.25)
  tab.pointer_up()
  expect looks_like_button(tab)
  press_figure(tab)
  expect ledger(tab) == clean_rake and not looks_like_button(tab)

  press_at(tab, iron.x, iron.y)
  rake(tab, 1, 1s, 0.25)
  tab.pointer_up()
  wait(200ms)
  coat = ml(tab).on_rake
  expect coat > 1 and looks_like_button(tab)
  for _ in 0..2 {
    tab.press("f")
    wait(1.4s)
    expect not looks_like_button(tab)
    press_figure(tab)
    expect ml(tab).on_rake == coat
  }

  expect tab.count(css(".verdict")) == 1
}

test "a stroke that's dragged over the rake's figure doesn't knock, and goes on" {
  set_time_limit(30m)
  tab = open_and_pour()
  rake(tab, 1, 1s, 0.25)
  figure = tab.bounding_box(css(".ledger .rake"))
  tab.point_at(css("canvas"), figure.x + 50, figure.y + 12)
  wait(1s)
  spilled = ledger(tab)[3]
  tab.point_at(css("canvas"), 700, 300)
  wait(1s)
  expect ml(tab).on_rake == 2 and ledger(tab)[3] != spilled
}

test "a second finger knocks once, and the first goes on raking" {
  set_time_limit(30m)
  tab = open_kitchen(has_touch: true)
  tab.finger_down(css("canvas"), iron.x, iron.y)
  wait(1.3s)
  spiral(iron, 1, 1s, 0.25, (x, y) => tab.finger_move(css("canvas"), x, y))
  expect ml(tab).on_rake > 1
  tab.finger_down(css(".ledger .rake"), 50, 20, finger: 2)
  wait(200ms)
  expect ml(tab).on_rake < 0.5
  tab.finger_up(finger: 2)
  spiral(iron, 1, 1s, 0.25, (x, y) => tab.finger_move(css("canvas"), x, y))
  expect ml(tab).on_rake > 1
}

test "a click on the figure knocks once while the keys rake on, and Enter on it knocks too" {
  set_time_limit(30m)
  tab = open_kitchen()
  tab.press("tab")
  tab.key_down("space")
  wait(1.4s)
  for key in ["right", "up"] { tab.key_down(key) }
  wait(1s)
  tab.key_up("up")
  expect ml(tab).on_rake > 1

  tab.hover("On the rake")
  tab.pointer_down()
  wait(140ms)
  expect ml(tab).on_rake < 1
  wait(1s)
  tab.pointer_up()
  wait(140ms)
  expect ml(tab).on_rake == 2 and tab.is_focused(css("canvas"))

  for key in ["space", "right"] { tab.key_up(key) }
  tab.press("tab")
  expect tab.is_focused("On the rake")
  tab.press("enter")
  wait(200ms)
  expect ml(tab).on_rake == 0
}
