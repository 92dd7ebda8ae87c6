// The whole world, without its picture. It's moved on by a hand, one step at a time.
import shading { Vec2, vec2 }
import ./batter { Batter, ladleful }
import ./burner { Flame }
import ./cell { Cell }
import ./current { Current }
import ./iron { Heat, Iron }
import ./judge { Verdict }
import ./ladle
import ./laws { is_all_on_iron, is_clean, is_fair_step, only_raked }
import ./rake { Rake }

pub const steps_per_second = 60

// Heat moves far more slowly than batter, so it's worked out less often.
const steps_per_tick = 3

// How long a flipped crepe is in the air. style.css holds back the verdict for as long.
pub const flight_seconds: F32 = 1.2

// Someone eats the rest.
const tallest_pile = 5

// A pressed hand tips the ladle, or holds the rake down. An idle one is well clear of the griddle.
pub data Hand { at: Vec2 = vec2(0, 2), is_pressed: Bool = false }

pub type Stage = pouring | raking | served

// A finished crepe. They're numbered from 1.
pub data Crepe { number: Int, cells: List<Cell>, verdict: Verdict }

// Once a crepe is served, `batter` stays as it was at the flip, until the next ladle.
pub type Kitchen {
  pub readonly batter: Batter,
  pub readonly iron: Iron,
  pub readonly rake: Rake,
  pub readonly hand: Hand = Hand {},
  pub readonly stage: Stage = :pouring,
  pub readonly pile: List<Crepe> = [],
  pub flame: Flame = :medium,
  current: Current,
  steps: Int = 0,
  stage_began: Int = 0,
  heat_in_earlier_ladles: Heat = 0,
}
  // The batter has received just what this kitchen's own iron has given.
  claim @iron.to_batter.sum() == @heat_in_earlier_ladles + @batter.heat_received()
  claim is_all_on_iron(@batter)
  claim (@stage == :pouring) == (@batter.ladled < ladleful)
  claim if @stage == :served { @pile.last()?.cells == @batter.cells }
  claim @pile.size <= 5
  // So the iron stays as cool as it was left, whatever else is done, and a served crepe is safe.
  claim every pub method except [step] { identical(@iron, old @iron) }
  claim every pub method except [step, refill] { identical(@batter, old @batter) }
  claim every pub method except [flip] { identical(@pile, old @pile) }

pub fn Kitchen.new() -> Kitchen {
  Kitchen { batter: Batter(), iron: Iron(), rake: Rake(), current: Current() }
}

pub fn Kitchen.seconds_in_stage(self) -> F32 { F32(@steps - @stage_began) / F32(steps_per_second) }

pub fn Kitchen.step(edit self, hand: Hand) {
  claim is_fair_step(old @batter, old @iron, @batter, @iron)

  // Only a rake that's held down tears, and only a ladle that's tipped pours.
  claim (hand.is_pressed and old @stage == :raking)
    or @batter.scraps_on_rake == old @batter.scraps_on_rake
  claim (hand.is_pressed and old @stage == :pouring) or @batter.ladled == old @batter.ladled
  claim @batter.ladled >= old @batter.ladled
  claim if old @stage == :served { identical(@batter, old @batter) }
  claim (@stage == :served) == (old @stage == :served)

  @hand = hand
  if @stage != :served { @move_batter() }

  @steps += 1
  if @steps % steps_per_tick == 0 {
    if @stage != :served { @batter.cook(edit @iron) }
    @iron.warm(@flame)
  }
}

fn Kitchen.move_batter(edit self) {
  proved require @stage != :served
  claim only_raked(old @batter, @batter) and identical(@iron, old @iron)
  claim (@hand.is_pressed and old @stage == :raking)
    or @batter.scraps_on_rake == old @batter.scraps_on_rake
  claim (@hand.is_pressed and old @stage == :pouring) or @batter.ladled == old @batter.ladled
  claim @batter.ladled >= old @batter.ladled

  if not @hand.is_pressed {
    @rake.hover(@hand.at)
  } else if @stage == :pouring {
    ladle.pour(edit @batter, @hand.at)
    if @batter.ladled == ladleful { (@stage, @stage_began) = (:raking, @steps) }
  } else {
    @rake.drag(edit @batter, @hand.at)
  }

  @current.step(edit @batter)
}

// Turns the crepe over onto the plate, if the whole ladle has been poured.
pub fn Kitchen.flip(edit self) {
  claim if old @stage != :raking { identical(self, old self) }
  claim if old @stage == :raking { @pile.last()?.cells == @batter.cells }
  claim if old @stage == :raking {
    @stage == :served and @pile.last()?.verdict == judge.at_best(@batter)
  }

  // It goes on top of the last four.
  claim if old @stage == :raking {
    @pile[..@pile.size - 1] == (old @pile)[max(old @pile.size - 4, 0)..]
  }

  if @stage != :raking { return }
  number = (@pile.last()?.number else 0) + 1
  if @pile.size == tallest_pile { _ = @pile.remove(0) }
  @pile.push(Crepe { number, cells: @batter.cells, verdict: judge.at_best(@batter) })
  @rake = Rake()
  (@stage, @stage_began) = (:served, @steps)
}

// Cleans up and fills the ladle. The iron is still as cool as the last crepe left it.
pub fn Kitchen.refill(edit self) {
  claim @stage == :pouring and is_clean(@batter) and @flame == old @flame
  claim identical(@batter, Batter()) and identical(@current, Current()) and not @rake.is_down

  @heat_in_earlier_ladles += @batter.cells.sum(cell => cell.received) + @batter.heat_in_scraps
  (@batter, @current, @rake) = (Batter(), Current(), Rake())
  (@stage, @stage_began) = (:pouring, @steps)
}
