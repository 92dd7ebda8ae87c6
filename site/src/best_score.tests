// The player's best score, which the browser keeps.
import test_tabs { css, wait }
import ./helpers { flip_and_serve, hold_at, ledger, open_kitchen, score, spread_on_a_high_flame }

with test_tabs

test "the best score outlasts a reload, and a worse crepe doesn't replace it" {
  set_time_limit(30m)
  tab = open_kitchen()
  spread_on_a_high_flame(tab)
  flip_and_serve(tab)
  wait(300ms)
  best = score(tab)

  tab.reload()
  tab.set_gpu_drawing(false)
  wait(200ms)
  hold_at(tab, 480, 300, 1.3s)
  flip_and_serve(tab)
  wait(300ms)
  expect score(tab) != best
  expect tab.has_text(css(".verdict"), "Your best so far is {best}.")
}

test "a tab that missed a better score doesn't save a worse one over it" {
  set_time_limit(30m)
  tab = open_kitchen()
  tab.store(:local, "best score", "96", is_heard: false)
  hold_at(tab, 480, 300, 1.3s)
  flip_and_serve(tab)
  wait(300ms)
  expect tab.stored(:local, "best score") == "96"
  expect tab.has_text(css(".verdict"), "Your best so far is 96.")
}

test "F leaves a cook's crepe alone, and serving counts though a new ladle comes in the same frame" {
  set_time_limit(30m)
  tab = open_kitchen()
  wait(2.5s)
  expect ledger(tab)[0] == "0.0 ml"
  tab.press("f")
  wait(300ms)
  expect tab.count(css(".verdict")) == 0 and tab.texts(css(".caption b")) == ["Madame Soizic"]
  expect ledger(tab)[3] == "0.0 ml"  // A flip would have splashed.

  spread_on_a_high_flame(tab)
  flip_and_serve(tab)
  tab.press("n")
  wait(300ms)
  expect tab.count(css(".verdict")) == 0 and ledger(tab)[0] == "120.0 ml"

  hold_at(tab, 480, 300, 1.3s)
  flip_and_serve(tab)
  wait(300ms)
  expect tab.has_text(css(".verdict"), "Your best so far is")
  expect not tab.has_text(css(".verdict"), "Your best so far is {score(tab)}.")
}
