// The main button, under a pointer. keyboard.tests has it under the keys.
import test_tabs { css, wait }
import ./helpers { hold_at, open_kitchen, spread_on_a_high_flame, wait_until_ready }

with test_tabs

// test/ready_button.py checks that a ready button pulses, or has a ring in place of that.
test "the main button is marked as ready with the advice to flip, with or without reduced motion" {
  set_time_limit(60m)
  tab = open_kitchen()
  spread_on_a_high_flame(tab)
  for is_reduced in [false, true] {
    tab.set_reduced_motion(is_reduced)
    expect tab.is_enabled("Flip") and tab.count(css(".main.ready")) == 0
  }

  _ = wait_until_ready(tab)
  for is_reduced in [false, true] {
    tab.set_reduced_motion(is_reduced)
    expect tab.texts(css(".toolbar .main.ready")) == ["Flip"]
  }
}

test "a double click on Flip doesn't serve, and one on Serve doesn't clear the crepe away" {
  set_time_limit(30m)
  tab = open_kitchen()
  hold_at(tab, 480, 300, 1.3s)
  wait(200ms)
  for label in ["Flip", "Serve"] {
    expect tab.count(css(".verdict")) == 0
    tab.click(label)
    wait(300ms)
    expect tab.is_disabled("Serve")
    tab.pointer_down()
    tab.pointer_up()
    wait(1.2s)
  }

  expect tab.texts(css(".verdict h2")) == ["Your crepe"] and tab.is_enabled("Another ladle")
}
