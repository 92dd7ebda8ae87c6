// Who has the griddle: the player, or one of the cooks.
import ./cooks { Cook }
import ./judge
import ./kitchen { Hand, Kitchen }

// How long a cook's crepe is admired before the next cook begins.
const admiring_seconds: F32 = 8

// A cook looks under the crepe once in this many steps.
const steps_per_peek = 30

pub type Shift {
  pub kitchen: Kitchen,
  pub readonly cook: Cook? = Cook.soizic,
  // A press that asked for the next ladle shouldn't also pour it.
  is_press_spent: Bool = false,
  steps: Int = 0,
}

pub fn Shift.new() -> Shift { Shift { kitchen: Kitchen() } }

// Gives a fresh ladle to a cook, or to the player if that's none.
pub fn Shift.hand_over(edit self, cook: Cook?) {
  @cook = cook
  @kitchen.refill()
}

// The player's flip. It may come while the rake is still held down.
pub fn Shift.flip(edit self) {
  @is_press_spent = true
  @kitchen.flip()
}

pub fn Shift.step(edit self, player: Hand) {
  @steps += 1
  if not player.is_pressed {
    @is_press_spent = false
  } else if not @is_press_spent and (@cook is not none or @kitchen.stage == :served) {
    @is_press_spent = @kitchen.stage == :served
    @hand_over(none)
  }

  if @cook is some(cook) {
    @let_cook_work(cook)
  } else {
    @kitchen.step(Hand { ..player, is_pressed: player.is_pressed and not @is_press_spent })
  }
}

fn Shift.let_cook_work(edit self, cook: Cook) {
  @kitchen.step(cook.hand(@kitchen))
  if @kitchen.stage == :served {
    if @kitchen.seconds_in_stage() > admiring_seconds { @hand_over(cook.next()) }
  } else if @steps % steps_per_peek == 0 and judge.doneness(@kitchen.batter) >= cook.taste {
    @kitchen.flip()
  }
}
