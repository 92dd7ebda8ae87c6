import shading { vec2 }
import ./judge { Verdict }

const press = Hand { at: vec2(0, 0), is_pressed: true }

fn watch(crepes: Int) -> List<Verdict> {
  var shift = Shift()
  while shift.kitchen.pile.size < crepes { shift.step(Hand {}) }
  shift.kitchen.pile.map(crepe => crepe.verdict)
}

test "left alone, the cooks take turns, and their faults show in their crepes" {
  set_time_limit(3m)
  [soizic, yann, lou, gaspard] = watch(4) else panic("there are four crepes")
  expect soizic.remark == :superb
  expect yann.evenness < soizic.evenness - 10
  expect lou.roundness < 70
  expect gaspard.remark == :torn
}

test "a press takes the griddle from a cook, and starts to pour" {
  var shift = Shift()
  for _ in 0..200 { shift.step(Hand {}) }
  shift.step(press)
  expect shift.cook is none and shift.kitchen.stage == :pouring and shift.kitchen.batter.ladled > 0
}

test "only a new press leaves a served crepe, and it pours nothing" {
  var shift = Shift()
  for _ in 0..100 { shift.step(press) }
  shift.flip()
  shift.step(press)
  expect shift.kitchen.stage == :served

  shift.step(Hand {})
  for _ in 0..10 { shift.step(press) }
  expect shift.kitchen.stage == :pouring and shift.kitchen.batter.ladled == 0
}
