// Who has the griddle: the player, or one of the cooks.
import ./batter { Batter }
import ./burner { Flame }
import ./cooks { Cook }
import ./grid { cell_count }
import ./judge { Verdict }
import ./kitchen { Hand, Kitchen }
import ./laws { is_clean, is_fair_knock, is_fair_second_step, is_fair_splash, is_fair_step }
import ./measures { doneness }

// How long a cook's crepe is admired before the next cook begins.
const admiring_seconds: F32 = 8

// A cook looks under the crepe once in this many steps.
const steps_per_peek = 30

// What the player can ask for, by a button or a key.
pub type Order = knock | flip_or_serve | new_ladle | watch

// A press is spent once its crepe is flipped or served, or if it asked for the next ladle. It does
// nothing more until it's lifted.
type Press = lifted | held | spent

pub type Shift {
  pub readonly kitchen: Kitchen,
  pub readonly cook: Cook? = Cook.soizic,
  press: Press = :lifted,
  steps: Int = 0,
}
  claim every method except [step, let_cook_work] { identical(@kitchen.iron, old @kitchen.iron) }
  // Nothing swaps the iron for a fresh one, not even between crepes.
  claim every method {
    every spot in 0..cell_count {
      @kitchen.iron.to_batter[spot] >= (old @kitchen).iron.to_batter[spot]
    }
  }
  claim every method except [step, let_cook_work, obey] {
    identical(@kitchen.pile, old @kitchen.pile)
  }

pub fn Shift.new() -> Shift { Shift { kitchen: Kitchen() } }

pub fn Shift.set_flame(edit self, flame: Flame) {
  claim @kitchen.flame == flame and identical(@kitchen.batter, old @kitchen.batter)

  @kitchen.flame = flame
}

pub fn Shift.can_knock(self) -> Bool { @cook is none and @kitchen.can_knock() }

// Returns the verdict if the player has just served a crepe of their own.
pub fn Shift.obey(edit self, order: Order) -> Verdict? {
  spec was = old @kitchen
  spec flips = order == :flip_or_serve and old @cook is none and was.stage == :raking
  spec serves = order == :flip_or_serve and old @cook is none and was.stage == :freckling
  spec knocks =
    order == :knock and old @cook is none and was.stage == :raking and was.batter.wet_on_rake > 0

  claim if knocks { is_fair_knock(was.batter, @kitchen.batter) }
  claim if order == :knock and not knocks { identical(self, old self) }

  // A knock doesn't lift the rake or spend the press, so a stroke goes on.
  claim if order == :knock {
    identical(@kitchen.rake, was.rake)
      and @kitchen.stage == was.stage
      and @press == old @press
      and @cook == old @cook
  }

  claim if order == :knock and was.is_setting() { @kitchen.is_setting() }
  claim if flips {
    @kitchen.stage == :flying and identical(@kitchen.lifted, was.batter) and @cook is none
  }

  claim if flips { is_fair_splash(was.batter, @kitchen.batter) }
  claim (result is not none) == serves
  claim if result is some(verdict) { verdict == judge.judge(was.lifted, was.batter) }
  claim if result is some(verdict) {
    @kitchen.stage == :served and @kitchen.pile.last()?.verdict == verdict and @cook is none
  }

  claim if serves { identical(@kitchen.batter, was.batter) }
  claim if order == :flip_or_serve and not flips and not serves { identical(self, old self) }
  claim if order is :new_ladle | :watch {
    is_clean(@kitchen.batter) and (@cook is none) == (order == :new_ladle)
  }

  claim if result is none { identical(@kitchen.pile, was.pile) }

  if order is :new_ladle | :watch and @press == :held { @press = :spent }
  match order {
    :knock => if @can_knock() { @kitchen.knock() }
    :new_ladle => @hand_over(none)
    :watch => @hand_over(@cook.map(cook => cook.next()) else Cook.soizic)
    :flip_or_serve => if @cook is none and @kitchen.stage is :raking | :freckling {
      @press = :spent  // The hand may still be held down.
      if @kitchen.stage == :freckling {
        @kitchen.serve()
        return @kitchen.pile.last()?.verdict
      }

      @kitchen.flip()
    }
  }

  none
}

// Gives a fresh ladle to a cook, or to the player if that's none.
fn Shift.hand_over(edit self, cook: Cook?) {
  @cook = cook
  @kitchen.refill()
}

pub fn Shift.step(edit self, player: Hand) {
  spec was = old @kitchen

  // Only the player's order knocks, so a cook never does.
  claim never uses Kitchen.knock

  // Until it's served, a crepe is never thrown away, unless the player takes over from a cook.
  claim if was.stage != :served and @cook != old @cook {
    is_fair_step(Batter(), was.iron, @kitchen.batter, @kitchen.iron)
  }

  claim if not was.stage.is_flipped and @cook == old @cook {
    is_fair_step(was.batter, was.iron, @kitchen.batter, @kitchen.iron)
  }

  claim if was.stage == :flying and @cook == old @cook { identical(@kitchen.batter, was.batter) }
  claim if was.stage == :freckling and @cook == old @cook {
    is_fair_second_step(was.batter, was.iron, @kitchen.batter, @kitchen.iron)
  }

  claim if was.stage != :served and @cook != old @cook { player.is_pressed and @cook is none }

  // The press that asks for the next ladle pours none of it.
  claim if was.stage == :served {
    identical(@kitchen.batter, was.batter) or @kitchen.batter.ladled == 0
  }

  // Nobody else touches the player's crepe, or flips or serves it for them.
  claim if old @cook is none { @cook is none and identical(@kitchen.pile, was.pile) }
  claim if old @cook is none and was.stage != :served {
    @kitchen.stage.is_flipped == was.stage.is_flipped and @kitchen.stage != :served
  }

  // Once they've been warned that it's setting, no step takes that back.
  claim if old @cook is none and was.is_setting() { @kitchen.is_setting() }

  // While the player's hand is lifted, nothing of theirs is poured, torn or cleared away.
  claim if old @cook is none and not player.is_pressed {
    (@kitchen.stage == was.stage or (was.stage == :flying and @kitchen.stage == :freckling))
      and @kitchen.batter.ladled == was.batter.ladled
      and @kitchen.batter.scraps_on_rake == was.batter.scraps_on_rake
  }

  @steps += 1
  if not player.is_pressed {
    @press = :lifted
  } else if @press == :lifted {
    @press = if @kitchen.stage == :served { :spent } else { :held }
    if @cook is not none or @kitchen.stage == :served { @hand_over(none) }
  }

  if @cook is some(cook) {
    @let_cook_work(cook)
  } else {
    @kitchen.step(Hand { ..player, is_pressed: @press == :held })
  }
}

fn Shift.let_cook_work(edit self, cook: Cook) {
  @kitchen.step(cook.hand(@kitchen))
  peeks = @steps % steps_per_peek == 0
  match @kitchen.stage {
    :raking if peeks and doneness(@kitchen.batter, :first) >= cook.taste => @kitchen.flip()
    :freckling if peeks and doneness(@kitchen.batter, :second) >= cook.second_taste =>
      @kitchen.serve()
    :served if @kitchen.seconds_in_stage() > admiring_seconds => @hand_over(cook.next())
    else => {}
  }
}
