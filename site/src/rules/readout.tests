import ./kitchen { Hand }

test "the advice follows a crepe from the ladle to the plate" {
  var shift = Shift(), heard = List<Advice>()
  while heard.last() != :admire {
    for _ in 0..15 { shift.step(Hand {}) }
    advice = Readout.of(shift).advice
    if heard.last() != advice { heard.push(advice) }
  }

  expect heard == [:pour, :sweep, :setting, :wait, :flip, :admire]
}
