// What the mouse and the fingers ask of the kitchen. keyboard.tests has the keys.
import test_tabs { css, wait }
import ./helpers { draw, hold_at, is_cream, is_iron, ledger, open_kitchen, pixel }

with test_tabs

test "a second finger doesn't move the ladle, or stop it" {
  set_time_limit(30m)
  tab = open_kitchen(has_touch: true)
  tab.finger_down(css("canvas"), 420, 300)
  tab.finger_down(css("canvas"), 580, 380, finger: 2)
  wait(500ms)
  tab.finger_up(finger: 2)
  wait(1s)
  draw(tab)
  expect ledger(tab)[0] == "0.0 ml"
  expect is_cream(pixel(tab, 400, 340)) and is_iron(pixel(tab, 580, 380))
}

test "a tap between two frames lands where the finger did" {
  set_time_limit(30m)
  tab = open_kitchen(has_touch: true)
  tab.finger_down(css("canvas"), 480, 300)
  tab.finger_up()
  wait(200ms)
  expect ledger(tab) == ["118.4 ml", "1.6 ml", "0.0 ml", "0.0 ml"]
}

test "a rake that's lifted and put down between two frames isn't dragged over the crepe" {
  set_time_limit(30m)
  tab = open_kitchen()
  hold_at(tab, 480, 300, 1.3s)
  wait(200ms)
  before = ledger(tab)
  hold_at(tab, 320, 300, 200ms)
  hold_at(tab, 640, 300, 600ms)
  expect ledger(tab) == before
}
