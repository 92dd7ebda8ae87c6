// Playing by the keyboard: its hand over the griddle, its shortcuts, and its focus.
import test_tabs { BrowserTab, css, wait }
import ./helpers {
  color_on, draw, flip_and_serve, iron, is_bare, ledger, ml, open_coarse_kitchen, open_kitchen,
  spread, wait_until_freckled, wait_until_ready,
}

with test_tabs

fn hold_keys(tab: BrowserTab, keys: [Str], time: Duration) {
  for key in keys { tab.key_down(key) }
  wait(time)
  for key in keys { tab.key_up(key) }
}

test "a crepe can be poured, spread, flipped and served with only a keyboard" {
  set_time_limit(30m)
  tab = open_kitchen()
  tab.press("tab")
  tab.key_down("space")
  wait(1.5s)
  expect ledger(tab)[0] == "0.0 ml"

  for key in ["right", "up"] { tab.key_down(key) }
  wait(2.5s)
  for key in ["space", "right", "up"] { tab.key_up(key) }
  flip_and_serve(tab)
  wait(1.5s)
  expect tab.texts(css(".verdict q")) == ["Still wet on top. Wait until the shine has gone."]

  // The button hands the focus back, and a key that's held as the focus leaves is let go.
  tab.press_in("Another ladle", "enter")
  tab.key_down("space")
  wait(400ms)
  tab.press("tab")
  wait(1.3s)
  expect 70 < ml(tab).in_ladle < 90
}

test "a key that's held down counts once" {
  set_time_limit(30m)
  tab = open_kitchen()
  for key in ["h", "s", "w"] {
    tab.key_down(key)
    tab.key_repeat(key)
    tab.key_up(key)
  }

  wait(200ms)
  expect tab.texts(css(".caption b")) == ["Yann, who dithers"] and tab.count(css(".legend")) == 1
  expect tab.attribute("Hear the sizzle", "aria-pressed") == "true"
}

test "after N or W, Space pours the whole ladle in the middle, wherever the last stroke ended" {
  set_time_limit(60m)
  tab = open_coarse_kitchen()
  tab.press("tab")
  for (key, stroke) in [("n", 3.2s), ("n", 2.6s), ("w", 3.2s), ("w", 2.6s)] {
    tab.key_down("space")
    wait(1.4s)
    hold_keys(tab, ["right", "up"], stroke)
    tab.key_up("space")
    tab.press(key)
    wait(200ms)
    hold_keys(tab, ["space"], 3s)
    expect (ledger(tab)[0], ledger(tab)[3]) == ("0.0 ml", "0.0 ml")
    draw(tab)
    for (x, y) in [(1.0, 0.0), (-1.0, 0.0), (0.0, 1.0), (0.0, -1.0)] {
      expect not is_bare(color_on(tab, iron, x * 0.3, y * 0.3))
      expect is_bare(color_on(tab, iron, x * 0.7, y * 0.7))
    }

    tab.press("n")
    wait(200ms)
  }
}

fn tab_to(tab: BrowserTab, label: Str) {
  for _ in 0..8 {
    if not tab.is_focused(label) { tab.press("tab") }
  }

  expect tab.is_focused(label)
}

fn is_waiting_in_focus(tab: BrowserTab) -> Bool {
  tab.is_focused("Serve") and tab.is_disabled("Serve")
}

test "Enter on the main button flips, then serves, and then begins another ladle" {
  set_time_limit(96m)
  tab = open_kitchen()
  spread(tab)
  tab_to(tab, "Flip")
  _ = wait_until_ready(tab)
  tab.press("enter")
  wait(400ms)
  expect is_waiting_in_focus(tab)
  tab.press("enter")
  _ = wait_until_freckled(tab)
  expect tab.is_focused("Serve") and tab.is_enabled("Serve") and tab.count(css(".verdict")) == 0

  tab.press("enter")
  wait(400ms)
  expect is_waiting_in_focus(tab)
  tab.press("enter")
  wait(1.4s)
  expect tab.texts(css(".verdict q")) == ["Round, golden and edged with lace. Magnifique!"]
  expect tab.is_focused("Another ladle")

  tab.press("enter")
  wait(200ms)
  expect tab.is_focused(css("canvas")) and ledger(tab)[0] == "120.0 ml"
}

// The key repeats for longer than any flight, and the button has the focus all the while.
fn lean_on(tab: BrowserTab, key: Str) {
  tab.key_down(key)
  for _ in 0..8 {
    wait(200ms)
    expect tab.is_focused(css(".main"))
    tab.key_repeat(key)
  }

  tab.key_up(key)
}

// The button's words, and whether the crepe has been served.
fn course(tab: BrowserTab) -> (Text, Bool) {
  (tab.texts(css(".main"))[0], tab.count(css(".verdict")) == 1)
}

test "the main button keeps the focus, and a press counts once, or not at all if it was too soon" {
  set_time_limit(60m)
  tab = open_kitchen()
  tab.press("n")
  for key in ["enter", "space"] {
    for is_too_soon in [false, true] {
      wait(200ms)
      hold_keys(tab, ["space"], 1.4s)
      tab_to(tab, "Flip")
      for expected in [("Serve", false), ("Another ladle", true)] {
        if is_too_soon {
          tab.press(key)
          wait(200ms)
        }

        lean_on(tab, key)
        wait(1.4s)
        expect course(tab) == expected and tab.is_focused(expected.0) and tab.is_enabled(expected.0)
      }

      tab.press(key)
      expect tab.is_focused(css("canvas"))
    }
  }
}
