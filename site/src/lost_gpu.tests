// A browser may take its GPU away for a while, and the game outlasts that.
import test_tabs { css, wait }
import ./helpers { draw, flip_and_serve, hold_at, is_cream, ledger, open_kitchen, pixel, press_at }

with test_tabs

test "the crepes outlast a lost GPU" {
  set_time_limit(30m)
  tab = open_kitchen()
  hold_at(tab, 480, 300, 1.3s)
  flip_and_serve(tab)
  wait(2s)
  tab.lose_gpu(missing_for: 3s)
  wait(2.5s)
  expect tab.is_visible("This page needs WebGPU.")
  wait(2.5s)
  draw(tab)
  expect is_cream(pixel(tab, 393, 330))
  expect tab.texts(css(".verdict q")) == ["That's a pancake. Sweep it out much wider."]
}

test "a ladle that's held beside the griddle doesn't pour when the GPU comes back" {
  set_time_limit(30m)
  tab = open_kitchen()
  press_at(tab, 700, 300)
  wait(200ms)
  tab.lose_gpu(missing_for: 1s)
  wait(2.5s)
  expect ledger(tab)[0] == "120.0 ml"

  tab.point_at(css("canvas"), 480, 300)
  wait(300ms)
  expect ledger(tab)[0] != "120.0 ml"
}

test "a click while the GPU is gone doesn't clear the crepe away when it comes back" {
  set_time_limit(30m)
  tab = open_kitchen()
  hold_at(tab, 480, 300, 1.3s)
  flip_and_serve(tab)
  wait(200ms)
  tab.lose_gpu(missing_for: 1s)
  wait(500ms)
  hold_at(tab, 480, 300, 100ms)
  wait(2s)
  expect tab.texts(css(".verdict h2")) == ["Your crepe"]
}
