// The whole world, without its picture. It's moved on by a hand, one step at a time.
import shading { Vec2, vec2 }
import ./batter { Batter, ladleful }
import ./burner { Flame }
import ./cell { Cell, Side }
import ./current { Current }
import ./grid { cell_count }
import ./iron { Heat, Iron }
import ./judge { Verdict }
import ./knock
import ./ladle
import ./laws {
  calls_for_warning, has_no_freckles, is_all_on_iron, is_clean, is_fair_knock, is_fair_second_step,
  is_fair_splash, is_fair_step, is_finished_from, only_raked,
}
import ./rake { Rake }
import ./splash
import ./warning

pub const steps_per_second = 60

// Heat moves far more slowly than batter, so it's worked out less often.
const steps_per_tick = 3

// A flipped crepe is in the air for 1.2 seconds, and a served one takes as long to reach the plate.
// style.css holds back the verdict until it has.
pub const flight_steps = 72

// Someone eats the rest.
const tallest_pile = 5

// A pressed hand tips the ladle, or holds the rake down. An idle one is well clear of the griddle.
pub data Hand { at: Vec2 = vec2(0, 2), is_pressed: Bool = false }

pub table Stage | is_flipped: Bool | side_on_iron: Side? {
  pouring       | false            | :first
  raking        | false            | :first
  flying        | true             | none
  freckling     | true             | :second
  served        | true             | none
}

// A finished crepe. They're numbered from 1.
pub data Crepe { number: Int, cells: List<Cell>, verdict: Verdict }

// Once a crepe is served, `batter` stays as it is until the next ladle. `lifted` is the batter as
// it was just before the last flip, which the judge goes by.
pub type Kitchen {
  pub readonly batter: Batter,
  pub readonly lifted: Batter,
  pub readonly iron: Iron,
  pub readonly rake: Rake,
  pub readonly hand: Hand = Hand {},
  pub readonly stage: Stage = :pouring,
  pub readonly pile: List<Crepe> = [],
  pub flame: Flame = :medium,
  current: Current,
  steps: Int = 0,
  stage_began: Int = 0,
  heat_in_earlier_ladles: Heat = 0,
  has_warned: Bool = false,
}
  // The batter has received just what this kitchen's own iron has given.
  claim @iron.to_batter.sum() == @heat_in_earlier_ladles + @batter.heat_received()
  claim is_all_on_iron(@batter)
  claim (@stage == :pouring) == (@batter.ladled < ladleful)
  claim if @stage == :served { @pile.last()?.cells == @batter.cells }
  claim @pile.size <= 5
  // The flip fixes the first side for good, and the second doesn't brown before it has landed.
  claim if @stage.is_flipped { is_finished_from(@lifted, @batter) }
  claim if @stage is :pouring | :raking | :flying { has_no_freckles(@batter) }
  // So the iron stays as cool as it was left, whatever else is done, and a served crepe is safe.
  claim every pub method except [step] { identical(@iron, old @iron) }
  claim every pub method except [step, knock, flip, refill] { identical(@batter, old @batter) }
  claim every pub method except [flip] { identical(@lifted, old @lifted) }
  claim every pub method except [serve] { identical(@pile, old @pile) }
  // A flip or a new ladle takes back the warning that a crepe is setting, and nothing else does.
  claim if @has_warned { @stage == :raking }
  claim every pub method except [flip, refill] {
    if old @stage == :raking and (old @has_warned or calls_for_warning(old @batter)) {
      @stage == :raking and (@has_warned or calls_for_warning(@batter))
    }
  }

pub fn Kitchen.new() -> Kitchen {
  Kitchen { batter: Batter(), lifted: Batter(), iron: Iron(), rake: Rake(), current: Current() }
}

pub fn Kitchen.steps_in_stage(self) -> Int { @steps - @stage_began }

pub fn Kitchen.seconds_in_stage(self) -> F32 { F32(@steps_in_stage()) / F32(steps_per_second) }

pub fn Kitchen.is_on_plate(self) -> Bool { @stage == :served and @steps_in_stage() >= flight_steps }

// Whether it's too late to rake this crepe. Once it is, it stays so until `flip` or `refill`.
pub fn Kitchen.is_setting(self) -> Bool {
  @has_warned or (@stage == :raking and warning.is_due(@batter))
}

// The signs of setting can pass, as when a film sets through beside a ridge that's still raw, or a
// knock adds raw batter. So this comes before any change to a crepe that's being raked.
fn Kitchen.remember_warning(edit self) {
  if @is_setting() { @has_warned = true }
}

pub fn Kitchen.step(edit self, hand: Hand) {
  claim if not old @stage.is_flipped { is_fair_step(old @batter, old @iron, @batter, @iron) }
  claim if old @stage == :freckling { is_fair_second_step(old @batter, old @iron, @batter, @iron) }
  claim if old @stage is :flying | :served {
    identical(@batter, old @batter) and @iron.to_batter == old @iron.to_batter
  }

  claim every spot in 0..cell_count { @iron.to_batter[spot] >= (old @iron).to_batter[spot] }

  // Only a rake that's held down tears, and only a ladle that's tipped pours.
  claim (hand.is_pressed and old @stage == :raking)
    or @batter.scraps_on_rake == old @batter.scraps_on_rake
  claim (hand.is_pressed and old @stage == :pouring) or @batter.ladled == old @batter.ladled
  claim @batter.ladled >= old @batter.ladled

  // The warning never comes early, or from the crepe before.
  claim if @is_setting() { old @is_setting() or calls_for_warning(@batter) }

  // No step flips or serves a crepe, and one that's in the air lands after just 1.2 seconds.
  claim @stage.is_flipped == old @stage.is_flipped
  claim if old @stage is :freckling | :served { @stage == old @stage }
  claim if old @stage == :flying {
    if old @steps_in_stage() + 1 < 72 {
      @stage == :flying and @steps_in_stage() == old @steps_in_stage() + 1
    } else {
      @stage == :freckling
    }
  }

  @remember_warning()
  @hand = hand
  if not @stage.is_flipped { @move_batter() }
  spec raked = @batter

  @steps += 1
  if @steps % steps_per_tick == 0 {
    match @stage.side_on_iron {
      some(:first) => @batter.cook(edit @iron)
      some(:second) => @batter.cook_flipped(edit @iron)
      none => {}
    }

    @iron.warm(@flame)
  }

  proof if not @stage.is_flipped {
    laws.then_cooked(old @batter, raked, @batter, old @iron, @iron)
  }

  if @stage == :flying and @steps_in_stage() >= flight_steps {
    (@stage, @stage_began) = (:freckling, @steps)
  }
}

fn Kitchen.move_batter(edit self) {
  proved require not @stage.is_flipped
  claim only_raked(old @batter, @batter) and identical(@iron, old @iron)
  claim (@hand.is_pressed and old @stage == :raking)
    or @batter.scraps_on_rake == old @batter.scraps_on_rake
  claim (@hand.is_pressed and old @stage == :pouring) or @batter.ladled == old @batter.ladled
  claim @batter.ladled >= old @batter.ladled

  if not @hand.is_pressed {
    @rake.hover(@hand.at)
  } else if @stage == :pouring {
    ladle.pour(edit @batter, @hand.at)
    if @batter.ladled == ladleful { (@stage, @stage_began) = (:raking, @steps) }
  } else {
    @rake.drag(edit @batter, @hand.at)
  }

  @current.step(edit @batter)
}

pub fn Kitchen.can_knock(self) -> Bool { @stage == :raking and @batter.wet_on_rake > 0 }

// Drops the rake's wet batter where it last touched the griddle, if the whole ladle has been poured
// and it hasn't been flipped yet.
pub fn Kitchen.knock(edit self) {
  claim if old @stage == :raking and old @batter.wet_on_rake > 0 {
    is_fair_knock(old @batter, @batter)
  } else {
    identical(self, old self)
  }

  // The rake stays as it was held, so a stroke goes on.
  claim identical(self, Kitchen { ..old self, batter: @batter, has_warned: @has_warned })

  if not @can_knock() { return }
  @remember_warning()
  knock.knock(edit @batter, @rake.last_touch)
}

// Tosses the crepe over, if the whole ladle has been poured and it hasn't been flipped yet.
pub fn Kitchen.flip(edit self) {
  claim if old @stage != :raking { identical(self, old self) }
  claim if old @stage == :raking {
    @stage == :flying and @steps_in_stage() == 0 and identical(@lifted, old @batter)
  }

  claim if old @stage == :raking { is_fair_splash(old @batter, @batter) }

  if @stage != :raking { return }
  @lifted = @batter
  splash.splash(edit @batter)
  @rake = Rake()
  @has_warned = false
  (@stage, @stage_began) = (:flying, @steps)
}

// Slides the crepe onto the plate, if it has been flipped and has landed.
pub fn Kitchen.serve(edit self) {
  claim if old @stage != :freckling { identical(self, old self) }
  claim if old @stage == :freckling { @pile.last()?.cells == @batter.cells }
  claim if old @stage == :freckling {
    @stage == :served
      and @steps_in_stage() == 0
      and @pile.last()?.verdict == judge.judge(@lifted, @batter)
  }

  // It goes on top of the last four.
  claim if old @stage == :freckling {
    @pile[..@pile.size - 1] == (old @pile)[max(old @pile.size - 4, 0)..]
  }

  if @stage != :freckling { return }
  number = (@pile.last()?.number else 0) + 1
  if @pile.size == tallest_pile { _ = @pile.remove(0) }
  @pile.push(Crepe { number, cells: @batter.cells, verdict: judge.judge(@lifted, @batter) })
  (@stage, @stage_began) = (:served, @steps)
}

// Cleans up and fills the ladle. The iron is still as cool as the last crepe left it.
pub fn Kitchen.refill(edit self) {
  claim @stage == :pouring and is_clean(@batter) and @flame == old @flame
  claim identical(@batter, Batter()) and identical(@current, Current()) and not @rake.is_down

  @heat_in_earlier_ladles += @batter.cells.sum(cell => cell.received) + @batter.heat_in_scraps
  (@batter, @current, @rake) = (Batter(), Current(), Rake())
  @has_warned = false
  (@stage, @stage_began) = (:pouring, @steps)
}
