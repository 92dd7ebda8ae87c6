// The player's best score, which the browser keeps.
import test_tabs { becomes_true, css, wait }
import ./helpers {
  Disc, finish, flip_and_serve, hold_at, iron, ledger, open_coarse_kitchen, open_kitchen, score,
  shades, spread, spread_on_a_high_flame,
}

with test_tabs

test "the best score outlasts a reload, and a worse crepe doesn't replace it" {
  set_time_limit(30m)
  tab = open_kitchen()
  spread_on_a_high_flame(tab)
  flip_and_serve(tab)
  wait(300ms)
  best = score(tab)

  tab.reload()
  tab.set_gpu_drawing(false)
  wait(200ms)
  hold_at(tab, 480, 300, 1.3s)
  flip_and_serve(tab)
  wait(300ms)
  expect score(tab) != best
  expect tab.has_text(css(".verdict"), "Your best so far is {best}.")
}

test "a tab that missed a better score doesn't save a worse one over it" {
  set_time_limit(30m)
  tab = open_kitchen()
  tab.store(:local, "best score", "96", is_heard: false)
  hold_at(tab, 480, 300, 1.3s)
  flip_and_serve(tab)
  wait(300ms)
  expect tab.stored(:local, "best score") == "96"
  expect tab.has_text(css(".verdict"), "Your best so far is 96.")
}

test "F leaves a cook's crepe alone, and serving counts though a new ladle comes in the same frame" {
  set_time_limit(30m)
  tab = open_kitchen()
  wait(2.5s)
  expect ledger(tab)[0] == "0.0 ml"
  tab.press("f")
  wait(300ms)
  expect tab.count(css(".verdict")) == 0 and tab.texts(css(".caption b")) == ["Madame Soizic"]
  expect ledger(tab)[3] == "0.0 ml"  // A flip would have splashed.

  spread_on_a_high_flame(tab)
  flip_and_serve(tab)
  tab.press("n")
  wait(300ms)
  expect tab.count(css(".verdict")) == 0 and ledger(tab)[0] == "120.0 ml"

  hold_at(tab, 480, 300, 1.3s)
  flip_and_serve(tab)
  wait(300ms)
  expect tab.has_text(css(".verdict"), "Your best so far is")
  expect not tab.has_text(css(".verdict"), "Your best so far is {score(tab)}.")
}

test "a cook's crepe can be turned over, but her score isn't the player's best" {
  set_time_limit(60m)
  tab = open_coarse_kitchen()
  expect becomes_true(40s, () => tab.count(css(".verdict")) == 1)
  wait(1.4s)
  crepe = Disc { x: 393, y: 307, radius: 175 }
  first_side = shades(tab, crepe)

  // Most of it is paler than nearly all of the spiral, and the rest is freckles.
  tab.press("t")
  wait(600ms)
  freckled = shades(tab, crepe)
  expect freckled[50] > first_side[85] and freckled[5] < freckled[50] - 50
  expect tab.texts(css(".mark [aria-pressed=true]")) == ["Second side"]

  expect tab.texts(css(".verdict h2")) == ["Madame Soizic"] and score(tab) == 95
  expect tab.stored(:local, "best score") is none
  expect not tab.has_text(css(".verdict"), "Your best so far")
}

test "a press just after serving skips the verdict and pours nothing, but the score is saved" {
  set_time_limit(60m)
  tab = open_coarse_kitchen()
  spread(tab)
  finish(tab)
  points = score(tab)
  wait(300ms)  // That makes half a second since it was served.
  hold_at(tab, iron.x, iron.y, 500ms)
  expect tab.count(css(".verdict")) == 0 and ledger(tab)[0] == "120.0 ml"
  expect tab.texts(css(".caption")) == ["Hold over the middle until the ladle is empty."]
  expect 90 <= points <= 94 and tab.stored(:local, "best score") == "{points}"
}
