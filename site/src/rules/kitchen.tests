import ./grid

fn hold(edit kitchen: Kitchen, hand: Hand, steps: Int) {
  for _ in 0..steps { kitchen.step(hand) }
}

fn pour_all(edit kitchen: Kitchen) {
  hold(edit kitchen, Hand { at: vec2(0, 0), is_pressed: true }, ladle.steps_to_empty)
}

fn flip_and_serve(edit kitchen: Kitchen) {
  kitchen.flip()
  hold(edit kitchen, Hand {}, flight_steps)
  kitchen.serve()
}

test "a crepe can be flipped once it's all poured, and served once it has landed, each only once" {
  var kitchen = Kitchen()
  kitchen.flip()
  kitchen.serve()
  expect kitchen.stage == :pouring
  pour_all(edit kitchen)
  kitchen.serve()
  expect kitchen.stage == :raking

  kitchen.flip()
  hold(edit kitchen, Hand {}, 71)
  kitchen.flip()
  kitchen.serve()
  expect kitchen.stage == :flying
  hold(edit kitchen, Hand {}, 1)
  kitchen.flip()
  expect kitchen.stage == :freckling and kitchen.pile.is_empty()

  kitchen.serve()
  kitchen.serve()
  kitchen.flip()
  expect kitchen.stage == :served and kitchen.pile.size == 1
}

// How many degrees cooler the iron is here than on a fresh griddle.
fn chill(kitchen: Kitchen, spot: Int) -> Int { Iron().degrees(spot) - kitchen.iron.degrees(spot) }

test "a crepe that's poured on the left lands on the right, and chills the iron there instead" {
  var kitchen = Kitchen()
  (left, right) = (grid.spot_at(vec2(-0.5, 0)), grid.spot_at(vec2(0.5, 0)))
  hold(edit kitchen, Hand { at: vec2(-0.5, 0), is_pressed: true }, ladle.steps_to_empty)
  hold(edit kitchen, Hand {}, 600)
  chill_at_flip = chill(kitchen, left)
  kitchen.flip()
  expect chill(kitchen, left) == chill_at_flip > 30

  in_air = copy kitchen.batter
  hold(edit kitchen, Hand {}, flight_steps)
  expect kitchen.batter == in_air and chill(kitchen, right).abs() < 3

  hold(edit kitchen, Hand {}, 600)
  expect 0 < chill(kitchen, left) < chill_at_flip / 2 and chill(kitchen, right) > 15
}

test "a served crepe stops cooking, and the iron recovers from it" {
  var kitchen = Kitchen()
  middle = grid.spot_at(vec2(0, 0))
  pour_all(edit kitchen)
  hold(edit kitchen, Hand {}, 300)
  flip_and_serve(edit kitchen)
  expect kitchen.iron.degrees(middle) < 185
  hold(edit kitchen, Hand {}, 1200)
  expect kitchen.iron.degrees(middle) > 205
  expect kitchen.batter.cells == kitchen.pile[0].cells
}

test "the pile keeps the last five crepes" {
  var kitchen = Kitchen()
  for _ in 0..7 {
    pour_all(edit kitchen)
    flip_and_serve(edit kitchen)
    kitchen.refill()
  }

  expect kitchen.pile.map(crepe => crepe.number) == [3, 4, 5, 6, 7]
}

test "a new ladle cleans up, but the iron stays as cool as it was left" {
  var kitchen = Kitchen()
  hold(edit kitchen, Hand { at: vec2(0, 0.8), is_pressed: true }, ladle.steps_to_empty)
  hold(edit kitchen, Hand { at: vec2(0, 0.5), is_pressed: true }, 30)
  hold(edit kitchen, Hand {}, 200)
  (left, under_puddle) = (kitchen.batter.tally(), grid.spot_at(vec2(0, 0.8)))
  expect left.on_griddle > 0 and left.on_rake > 0 and left.over_edge > 0
  degrees = kitchen.iron.degrees(under_puddle)
  expect degrees < Iron().degrees(under_puddle) - 15

  kitchen.refill()
  expect kitchen.batter == Batter() and kitchen.iron.degrees(under_puddle) == degrees
}

test "the kitchen's flame is the one that heats its iron" {
  degrees = Flame.all.map(flame => {
    var kitchen = Kitchen()
    kitchen.flame = flame
    hold(edit kitchen, Hand {}, 300)
    kitchen.iron.degrees(grid.spot_at(vec2(0, 0)))
  })

  expect degrees[0] + 10 < degrees[1] < degrees[2] - 10
}
