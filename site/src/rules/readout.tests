// advice.tests has the advice.
import shading { vec2 }
import ./helpers { Player }

test "the griddle sizzles only while there's wet batter on it" {
  var player = Player.watching()
  expect player.readout().steaming == 0
  player.press(vec2(0, 0), steps: 80)
  expect 0.05 < player.readout().steaming < 0.3
  player.flip()
  expect player.readout().steaming == 0
  player.rest(1.2s)
  expect 0.05 < player.readout().steaming < 0.3
  _ = player.serve()
  expect player.readout().steaming == 0
}
