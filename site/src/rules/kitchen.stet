// The whole world, without its picture. It's moved on by a hand, one step at a time.
import shading { Vec2, vec2 }
import ./batter { Batter, ladleful }
import ./burner { Flame }
import ./current { Current }
import ./iron { Iron }
import ./ladle
import ./rake { Rake }

pub const steps_per_second = 60

// Heat moves far more slowly than batter, so it's worked out less often.
const steps_per_tick = 3

// A pressed hand tips the ladle, or holds the rake down. An idle one is well clear of the griddle.
pub data Hand { at: Vec2 = vec2(0, 2), is_pressed: Bool = false }

pub type Stage = pouring | raking

pub type Kitchen {
  pub readonly batter: Batter,
  pub readonly iron: Iron,
  pub readonly rake: Rake,
  pub readonly hand: Hand = Hand {},
  pub flame: Flame = :medium,
  current: Current,
  steps: Int = 0,
}

pub fn Kitchen.new() -> Kitchen {
  Kitchen { batter: Batter(), iron: Iron(), rake: Rake(), current: Current() }
}

pub fn Kitchen.stage(self) -> Stage {
  if @batter.ladled < ladleful { :pouring } else { :raking }
}

pub fn Kitchen.step(edit self, hand: Hand) {
  @hand = hand
  if not hand.is_pressed {
    @rake.hover(hand.at)
  } else if @stage() == :pouring {
    ladle.pour(edit @batter, hand.at)
  } else {
    @rake.drag(edit @batter, hand.at)
  }

  @current.step(edit @batter)

  @steps += 1
  if @steps % steps_per_tick == 0 {
    @batter.cook(edit @iron)
    @iron.warm(@flame)
  }
}
