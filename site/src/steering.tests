import ./rules/kitchen { flight_steps }
import ./rules/measures { doneness }
import ./rules/remarks { Remark }
import ./rules/shift { Order }

fn steer(edit shift: Shift, keys: [Key], edit steering: Steering, steps: Int) {
  for key in keys { steering.hold(key) }
  for _ in 0..steps { shift.step(steering.next(shift)) }
  for key in keys { steering.let_go(key) }
}

// Spirals out in twelve nudges, and goes on circling for some steps after each.
fn remark_on_spiral(steps_between: Int) -> Remark? {
  var shift = Shift(), steering = Steering()
  steer(edit shift, [:press], edit steering, 75)
  for _ in 0..12 {
    steer(edit shift, [:press, :clockwise, :outward], edit steering, 12)
    steer(edit shift, [:press, :clockwise], edit steering, steps_between)
  }

  while doneness(shift.kitchen.batter, :first) < 1 { steer(edit shift, [], edit steering, 30) }

  _ = shift.obey(:flip_or_serve)
  while doneness(shift.kitchen.batter, :second) < 0.5 { steer(edit shift, [], edit steering, 30) }

  shift.obey(:flip_or_serve)?.remark
}

test "the keys can make a superb crepe, but not just by being held down" {
  set_time_limit(3m)
  expect remark_on_spiral(12) == :superb
  expect remark_on_spiral(0) == :lumpy
}

test "the hand stays over the griddle, and goes back to the middle for the next ladle" {
  var shift = Shift(), steering = Steering()
  steer(edit shift, [:press, :inward], edit steering, 75)
  expect shift.kitchen.hand.at.length() == 0
  steer(edit shift, [:outward], edit steering, 300)
  expect shift.kitchen.hand.at.x == 1
  steer(edit shift, [:counterclockwise], edit steering, 16)
  expect shift.kitchen.hand.at.y < -0.99

  _ = shift.obey(:flip_or_serve)
  steer(edit shift, [], edit steering, 1)
  expect shift.kitchen.hand.at.length() == 0
}

type Gesture = hold(Key) | let_go(Key) | order(Order) | wait_for_landing

test "however a ladle is begun, and whatever keys are down, the hand begins it in the middle" (
  pours_first: Bool,
  gestures: [Gesture; 12],
) {
  set_time_limit(10m)
  var shift = Shift(), steering = Steering()
  if pours_first { steering.hold(:press) }
  for _ in 0..75 { shift.step(steering.next(shift)) }

  // It begins with a hand that's on its way out, and ends with a press on whatever is left.
  for gesture in [Gesture.hold(:outward)] + gestures.list() + [:let_go(:press), :hold(:press)] {
    match gesture {
      :hold(key) => steering.hold(key)
      :let_go(key) => steering.let_go(key)
      :order(order) => _ = shift.obey(order)
      :wait_for_landing => {}
    }

    for _ in 0..(if gesture == :wait_for_landing { flight_steps } else { 3 }) {
      shift.step(steering.next(shift))
      if shift.cook is none
          and shift.kitchen.stage == :pouring
          and shift.kitchen.steps_in_stage() == 1 {
        expect shift.kitchen.hand.at.length() == 0
      }
    }
  }
}
