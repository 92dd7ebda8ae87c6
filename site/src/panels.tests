// The caption, the figures and the verdict's card. layout.tests has where they lie.
import test_tabs { css, wait }
import ./helpers { flip_and_serve, hold_at, ledger, ml, open_kitchen }

with test_tabs

test "the page says whose turn it is, and where the batter has gone" {
  set_time_limit(30m)
  tab = open_kitchen()
  expect tab.texts(css(".caption b")) == ["Madame Soizic"]
  tab.press("w")
  wait(200ms)
  expect tab.texts(css(".caption b")) == ["Yann, who dithers"]

  tab.click("Let me try")
  wait(200ms)
  expect tab.is_disabled("Flip") and ledger(tab) == ["120.0 ml", "0.0 ml", "0.0 ml", "0.0 ml"]
  hold_at(tab, 480, 300, 1s)
  wait(200ms)

  // The frames in that second hold 59 steps, and each pours 1.6 ml.
  expect ledger(tab) == ["25.6 ml", "94.4 ml", "0.0 ml", "0.0 ml"]

  tab.pointer_down()
  wait(400ms)
  tab.point_at(css("canvas"), 700, 300)
  wait(1s)
  shown = ml(tab)
  expect shown.in_ladle == 0 and shown.on_rake == 2 and shown.over_edge > 10
  expect (shown.on_griddle + shown.over_edge).is_near(118, 0.01)
}

test "all of a side's mark can be pressed, and the next crepe is served spiral up again" {
  set_time_limit(30m)
  tab = open_kitchen()
  for _ in 0..2 {
    hold_at(tab, 480, 300, 1.3s)
    flip_and_serve(tab)
    wait(2s)
    expect tab.texts(css(".mark [aria-pressed=true]")) == ["First side"]
    for (number, side) in [(4, "Second side"), (4, "Second side"), (3, "First side")] {
      tab.point_at(css(".mark:nth-of-type({number})"), 220, 12)
      tab.pointer_down()
      tab.pointer_up()
      wait(200ms)
      expect tab.texts(css(".mark [aria-pressed=true]")) == [side]
    }

    tab.press("t")
    wait(200ms)
    expect tab.texts(css(".mark [aria-pressed=true]")) == ["Second side"]
    tab.click("Another ladle")
    wait(600ms)
  }
}
