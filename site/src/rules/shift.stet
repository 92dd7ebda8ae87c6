// Who has the griddle: the player, or one of the cooks.
import ./batter { Batter }
import ./burner { Flame }
import ./cooks { Cook }
import ./grid { cell_count }
import ./judge { Verdict }
import ./kitchen { Hand, Kitchen }
import ./laws { is_clean, is_fair_step }

// How long a cook's crepe is admired before the next cook begins.
const admiring_seconds: F32 = 8

// A cook looks under the crepe once in this many steps.
const steps_per_peek = 30

// What the player can ask for, by a button or a key.
pub type Order = flip | new_ladle | watch

// A press is spent once its crepe has left the griddle, or if it asked for the next ladle. It does
// nothing more until it's lifted.
type Press = lifted | held | spent

pub type Shift {
  pub readonly kitchen: Kitchen,
  pub readonly cook: Cook? = Cook.soizic,
  press: Press = :lifted,
  steps: Int = 0,
}
  claim every method except [step, let_cook_work] { identical(@kitchen.iron, old @kitchen.iron) }
  // Nothing swaps the iron for a fresh one, not even between crepes.
  claim every method {
    every spot in 0..cell_count {
      @kitchen.iron.to_batter[spot] >= (old @kitchen).iron.to_batter[spot]
    }
  }
  claim every method except [step, let_cook_work, obey] {
    identical(@kitchen.pile, old @kitchen.pile)
  }

pub fn Shift.new() -> Shift { Shift { kitchen: Kitchen() } }

pub fn Shift.set_flame(edit self, flame: Flame) {
  claim @kitchen.flame == flame and identical(@kitchen.batter, old @kitchen.batter)

  @kitchen.flame = flame
}

// Returns the verdict if the player has just served a crepe of their own.
pub fn Shift.obey(edit self, order: Order) -> Verdict? {
  claim (result is not none)
    == (order == :flip and old @cook is none and old @kitchen.stage == :raking)
  claim if result is some(verdict) { verdict == judge.at_best(old @kitchen.batter) }
  claim if result is some(verdict) {
    @kitchen.stage == :served and @kitchen.pile.last()?.verdict == verdict and @cook is none
  }

  claim if order == :flip { identical(@kitchen.batter, old @kitchen.batter) }
  claim if order == :flip and result is none { identical(self, old self) }
  claim if order != :flip {
    is_clean(@kitchen.batter) and (@cook is none) == (order == :new_ladle)
  }

  claim if result is none { identical(@kitchen.pile, old @kitchen.pile) }

  if order != :flip and @press == :held { @press = :spent }
  match order {
    :new_ladle => @hand_over(none)
    :watch => @hand_over(@cook.map(cook => cook.next()) else Cook.soizic)
    :flip => if @cook is none and @kitchen.stage == :raking {
      @press = :spent  // The rake may still be held down.
      @kitchen.flip()
      return @kitchen.pile.last()?.verdict
    }
  }

  none
}

// Gives a fresh ladle to a cook, or to the player if that's none.
fn Shift.hand_over(edit self, cook: Cook?) {
  @cook = cook
  @kitchen.refill()
}

pub fn Shift.step(edit self, player: Hand) {
  spec was = old @kitchen

  // Until it's served, a crepe is never thrown away, unless the player takes over from a cook.
  claim if was.stage != :served {
    is_fair_step(
      if @cook != old @cook { Batter() } else { was.batter },
      was.iron,
      @kitchen.batter,
      @kitchen.iron,
    )
  }

  claim if was.stage != :served and @cook != old @cook { player.is_pressed and @cook is none }

  // The press that asks for the next ladle pours none of it.
  claim if was.stage == :served {
    identical(@kitchen.batter, was.batter) or @kitchen.batter.ladled == 0
  }

  // Nobody else touches the player's crepe, or flips it for them.
  claim if old @cook is none { @cook is none and identical(@kitchen.pile, was.pile) }

  // While the player's hand is lifted, nothing of theirs is poured, torn or cleared away.
  claim if old @cook is none and not player.is_pressed {
    @kitchen.stage == was.stage
      and @kitchen.batter.ladled == was.batter.ladled
      and @kitchen.batter.scraps_on_rake == was.batter.scraps_on_rake
  }

  @steps += 1
  if not player.is_pressed {
    @press = :lifted
  } else if @press == :lifted {
    @press = if @kitchen.stage == :served { :spent } else { :held }
    if @cook is not none or @kitchen.stage == :served { @hand_over(none) }
  }

  if @cook is some(cook) {
    @let_cook_work(cook)
  } else {
    @kitchen.step(Hand { ..player, is_pressed: @press == :held })
  }
}

fn Shift.let_cook_work(edit self, cook: Cook) {
  @kitchen.step(cook.hand(@kitchen))
  if @kitchen.stage == :served {
    if @kitchen.seconds_in_stage() > admiring_seconds { @hand_over(cook.next()) }
  } else if @steps % steps_per_peek == 0 and judge.doneness(@kitchen.batter, :first) >= cook.taste {
    @kitchen.flip()
  }
}
