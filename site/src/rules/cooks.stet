// The cooks who take turns at the griddle while nobody else wants it. They have only a hand, as the
// player does, so their crepes come from the same rules.
import math { tau }
import shading { direction, mix, noise, sin, smoothstep, vec2 }
import ./kitchen { Hand, Kitchen }

// A cook makes some `turns` in some `seconds`, out to `reach`, and stops `pauses` times on the way.
// Their hand strays by up to about `wobble`, and they flip at the browning that's their `taste`.
// They serve when the second side has reached their `second_taste`.
pub table Cook | title: Str | turns: F32 | seconds: F32 | reach: F32 | pauses: F32 | wobble: F32
    | taste: F32 | second_taste: F32 {
  soizic  | "Madame Soizic"        | 4.5 | 4.8 | 0.74 | 0 | 0    | 1   | 0.55
  yann    | "Yann, who dithers"    | 3.2 | 6   | 0.7  | 8 | 0.04 | 1.1 | 0.9
  lou     | "Lou, aged six"        | 4   | 5   | 0.8  | 0 | 0.55 | 0.9 | 0.15
  gaspard | "Gaspard, in no hurry" | 3.4 | 11  | 0.72 | 0 | 0.08 | 1.5 | 1.5
}

pub fn Cook.next(self) -> Cook { Cook.all[(Int(self) + 1) % Cook.all.size] }

pub fn Cook.hand(self, kitchen: Kitchen) -> Hand {
  time = kitchen.seconds_in_stage()

  // No two crepes are quite alike.
  mood = F32(kitchen.pile.last()?.number else 0) * 7.3
  match kitchen.stage {
    :pouring => Hand { at: direction(mood + time * 3) * (@wobble * 0.4), is_pressed: time > 0.7 }
    :raking => @sweep((time - 0.3) / @seconds, mood)
    :flying | :freckling | :served => Hand {}
  }
}

// The rake is down while `time` goes from 0 to 1.
fn Cook.sweep(self, time: F32, mood: F32) -> Hand {
  if time > 1 { return Hand {} }
  beat = @pauses * tau
  progress = max(if beat == 0 { time } else { time + sin(time * beat) / beat }, 0)
  radius = mix(0.1, @reach, mix(progress, smoothstep(0, 1, progress), 0.2))
  stray = vec2(noise(vec2(progress * 9, mood)), noise(vec2(mood, progress * 9 + 40))) - 0.5
  Hand {
    at: direction(mood + progress * @turns * tau) * radius + stray * (@wobble * 2),
    is_pressed: time >= 0,
  }
}
