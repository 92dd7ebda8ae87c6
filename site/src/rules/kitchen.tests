import ./grid

fn hold(edit kitchen: Kitchen, hand: Hand, steps: Int) {
  for _ in 0..steps { kitchen.step(hand) }
}

fn pour_all(edit kitchen: Kitchen) {
  hold(edit kitchen, Hand { at: vec2(0, 0), is_pressed: true }, ladle.steps_to_empty)
}

test "a crepe can be flipped once it's all poured, and only once" {
  var kitchen = Kitchen()
  kitchen.flip()
  expect kitchen.stage == :pouring and kitchen.pile.is_empty()
  pour_all(edit kitchen)
  kitchen.flip()
  kitchen.flip()
  expect kitchen.stage == :served and kitchen.pile.size == 1
}

test "a served crepe stops cooking, and the iron recovers from it" {
  var kitchen = Kitchen()
  middle = grid.spot_at(vec2(0, 0))
  pour_all(edit kitchen)
  hold(edit kitchen, Hand {}, 300)
  kitchen.flip()
  expect kitchen.iron.degrees(middle) < 185
  hold(edit kitchen, Hand {}, 1200)
  expect kitchen.iron.degrees(middle) > 205
  expect kitchen.batter.cells == kitchen.pile[0].cells
}

test "the pile keeps the last five crepes" {
  var kitchen = Kitchen()
  for _ in 0..7 {
    pour_all(edit kitchen)
    kitchen.flip()
    kitchen.refill()
  }

  expect kitchen.pile.map(crepe => crepe.number) == [3, 4, 5, 6, 7]
}

test "a new ladle cleans up, but the iron stays as cool as it was left" {
  var kitchen = Kitchen()
  hold(edit kitchen, Hand { at: vec2(0, 0.8), is_pressed: true }, ladle.steps_to_empty)
  hold(edit kitchen, Hand { at: vec2(0, 0.5), is_pressed: true }, 30)
  hold(edit kitchen, Hand {}, 200)
  (left, under_puddle) = (kitchen.batter.tally(), grid.spot_at(vec2(0, 0.8)))
  expect left.on_griddle > 0 and left.on_rake > 0 and left.over_edge > 0
  degrees = kitchen.iron.degrees(under_puddle)
  expect degrees < Iron().degrees(under_puddle) - 15

  kitchen.refill()
  expect kitchen.batter == Batter() and kitchen.iron.degrees(under_puddle) == degrees
}

test "the kitchen's flame is the one that heats its iron" {
  degrees = Flame.all.map(flame => {
    var kitchen = Kitchen()
    kitchen.flame = flame
    hold(edit kitchen, Hand {}, 300)
    kitchen.iron.degrees(grid.spot_at(vec2(0, 0)))
  })

  expect degrees[0] + 10 < degrees[1] < degrees[2] - 10
}
