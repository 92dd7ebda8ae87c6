// The kitchen stands still while the help is open.
import test_tabs { BrowserTab, css, wait }
import ./helpers {
  Ear, finish, hold_at, ledger, loudness, ml, open_kitchen, press_at, score, spread,
  wait_until_ready,
}
import ./sizzle { Speaker }

with test_tabs

test "a crepe that waits 40 seconds for the help is as good as one that doesn't" {
  set_time_limit(96m)
  tab = open_kitchen()
  spread(tab)
  tab.click("How to make a crepe")
  wait(40s)
  tab.click("Back to the griddle")
  wait(200ms)
  expect tab.texts(css(".caption")) != ["It's burning!"]
  expect 13 <= wait_until_ready(tab) <= 17
  finish(tab)
  with_help = score(tab)
  tab.close()

  other = open_kitchen()
  spread(other)
  finish(other)
  expect with_help >= 90 and (with_help - score(other)).abs() <= 2
}

test "the ladle stops when the help opens, and pours no more until it's pressed again" {
  set_time_limit(30m)
  tab = open_kitchen()
  press_at(tab, 480, 300)
  wait(400ms)
  tab.press("?")
  at_opening = ledger(tab)
  wait(2s)

  // The frames before it held 23 steps, and each poured 1.6 ml.
  expect ledger(tab) == at_opening and at_opening == ["83.2 ml", "36.8 ml", "0.0 ml", "0.0 ml"]
  tab.press("escape")
  wait(1s)
  expect tab.count(css("dialog")) == 0 and ledger(tab) == at_opening

  tab.pointer_up()
  tab.pointer_down()
  wait(1.2s)
  shown = ml(tab)
  expect shown.in_ladle == 0
  expect (shown.on_griddle + shown.on_rake + shown.over_edge).is_near(120, 0.01)
}

test "a cook waits in silence for a minute, and then rakes on" with Speaker = Ear {} {
  set_time_limit(60m)
  tab = open_kitchen()
  tab.press("s")
  wait(3s)
  before = loudness()
  tab.click("How to make a crepe")
  expect before > 0.1 and loudness() == 0
  heard = Speaker.sound_at.calls.size
  tab.set_frame_rate(2)
  wait(1m)
  expect Speaker.sound_at.calls[heard..].all(call => call.args.loudness == 0)

  tab.set_frame_rate(15)
  wait(500ms)
  tab.click("Back to the griddle")
  wait(140ms)
  expect before <= loudness() < before + 0.1

  // The sizzle grows as she spreads the batter.
  wait(2s)
  expect loudness() > before + 0.1 and tab.texts(css(".caption b")) == ["Madame Soizic"]
}

type Exit = escape | button | click_outside

fn close_help(tab: BrowserTab, exit: Exit) {
  match exit {
    :escape => tab.press("escape")
    :button => tab.click("Back to the griddle")
    :click_outside => {
      tab.point_at(css("dialog"), -40, 100)
      tab.pointer_down()
      tab.pointer_up()
    }
  }

  expect tab.count(css("dialog")) == 0
}

// What the page says at the end of each second of Madame Soizic's turn, up to her verdict.
// The amounts can lag by a frame, so they're only read at the end.
fn watch_a_turn(reads_help: Bool) -> List<List<Text>> {
  tab = open_kitchen()
  tab.click("High")
  var seen = List<List<Text>>()
  for second in 0..30 {
    if reads_help {
      tab.press("?")
      for key in ["n", "w", "f"] { tab.press(key) }
      wait(400ms)
      close_help(tab, Exit.all[second % Exit.all.size])
    }

    wait(1s)
    seen.push(tab.texts(css(".caption b, .verdict")))
    if tab.count(css(".verdict")) == 1 { break }
  }

  expect tab.count(css(".verdict")) == 1
  seen.push(ledger(tab))
  tab.close()
  seen
}

test "whenever the help is read, and however it's closed, the crepe and its timing are the same" {
  set_time_limit(96m)
  expect watch_a_turn(reads_help: true) == watch_a_turn(reads_help: false)
}

type Grip = mouse | finger | space

fn put_down(tab: BrowserTab, grip: Grip) {
  match grip {
    :mouse => press_at(tab, 480, 300)
    :finger => tab.finger_down(css("canvas"), 480, 300)
    :space => tab.key_down("space")
  }
}

// A held key repeats, and a held pointer never quite keeps still.
fn fidget(tab: BrowserTab, grip: Grip) {
  match grip {
    :mouse => tab.point_at(css("canvas"), 500, 300)
    :finger => tab.finger_move(css("canvas"), 500, 300)
    :space => tab.key_repeat("space")
  }
}

fn lift(tab: BrowserTab, grip: Grip) {
  match grip {
    :mouse => tab.pointer_up()
    :finger => tab.finger_up()
    :space => tab.key_up("space")
  }
}

test "any press that's held as the help opens is spent, and the next one pours" {
  set_time_limit(96m)
  tab = open_kitchen(has_touch: true)
  for grip in Grip.all {
    // In the first, the kitchen hasn't yet seen the press.
    for (held_for, is_lifted_in_help) in [(0ms, false), (200ms, false), (200ms, true)] {
      tab.press("n")
      wait(200ms)
      put_down(tab, grip)
      wait(held_for)
      tab.press("?")
      at_opening = ledger(tab)
      if grip == :space { fidget(tab, grip) }  // It repeats in the help.
      if is_lifted_in_help { lift(tab, grip) }
      wait(200ms)
      expect tab.count(css("dialog")) == 1
      close_help(tab, :escape)
      if not is_lifted_in_help {
        fidget(tab, grip)
        wait(200ms)
        lift(tab, grip)
      }

      wait(200ms)
      expect ledger(tab) == at_opening
      put_down(tab, grip)
      wait(200ms)
      expect ledger(tab) != at_opening
      lift(tab, grip)
    }
  }
}

test "a rake that was down as the help opened isn't dragged across to the next press" {
  set_time_limit(30m)
  tab = open_kitchen()
  hold_at(tab, 480, 300, 1.3s)
  wait(200ms)
  press_at(tab, 320, 300)
  wait(200ms)
  tab.press("?")
  before = ledger(tab)
  tab.pointer_up()
  close_help(tab, :escape)
  hold_at(tab, 640, 300, 600ms)
  expect ledger(tab) == before
}

test "the keys' hand stays where it was while the help is read" {
  set_time_limit(30m)
  tab = open_kitchen()
  tab.press("n")
  tab.key_down("up")
  wait(3.4s)  // That's too far out to pour.
  tab.key_up("up")
  tab.press("?")
  close_help(tab, :escape)
  tab.key_down("space")
  wait(400ms)
  expect ledger(tab)[0] == "120.0 ml"

  tab.key_down("down")
  wait(800ms)
  expect ledger(tab)[0] != "120.0 ml"
}

test "on a small phone, the help opens with its title and its first step in view" {
  set_time_limit(30m)
  tab = open_kitchen(has_touch: true)
  for (width, height) in [(320, 568), (568, 320)] {
    tab.resize(width, height)
    tab.click("How to make a crepe")
    wait(500ms)
    frame = tab.bounding_box(css("dialog"))
    title = tab.bounding_box(css("dialog h2"))
    first_step = tab.bounding_boxes(css("dialog li"))[0]
    expect max(frame.y, 0) <= title.y < first_step.y
    expect first_step.y + first_step.height <= min(frame.y + frame.height, F64(height))
    close_help(tab, :button)
  }
}
