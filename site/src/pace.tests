fn steps_at(edit pace: Pace, now: F64) -> Int {
  pace.note_frame(now)
  var steps = 0
  while pace.take_step() { steps += 1 }
  steps
}

test "at 60 or 120 frames a second, steps come evenly, though frame times are rounded" {
  frames_per_step = each(1, 2)
  var pace = Pace(0)
  for frame in 1..=600 {
    now = (F64(frame) * 1000 / F64(60 * frames_per_step)).round()
    expect steps_at(edit pace, now) == if frame % frames_per_step == 0 { 1 } else { 0 }
  }
}

test "a long gap is made up by just four steps, and a pause by none" {
  var pace = Pace(0)
  expect steps_at(edit pace, 60_000) == 4
  expect steps_at(edit pace, 60_016) == 1
  pace.note_frame(90_000, is_paused: true)
  expect steps_at(edit pace, 90_016) == 1
}

test "a readout waits 120 ms after the last one, unless it's urgent" {
  var pace = Pace(0)
  for (now, is_urgent, is_taken) in [
    (0, false, true),
    (119, false, false),
    (120, false, true),
    (130, true, true),
    (249, false, false),
    (250, false, true),
  ] {
    pace.note_frame(F64(now))
    expect pace.take_readout(is_urgent: is_urgent) == is_taken
  }
}
