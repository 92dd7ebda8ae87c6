// The figures and the advice that the page shows.
import ./batter { Tally, specks_per_ml }
import ./cooks { Cook }
import ./grid
import ./judge { Verdict }
import ./kitchen { Kitchen, Stage, flight_seconds }
import ./shift { Order, Shift }

const specks_per_tenth = specks_per_ml / 10

pub table Advice | words: Str {
  pour           | "Hold over the middle until the ladle is empty."
  sweep          | "Drag round and round, from the middle outward."
  setting        | "It's setting. The rake will tear the dull patches."
  wait           | "Hands off, and let it brown."
  flip           | "It smells ready. Flip it!"
  burning        | "It's burning!"
  admire         | "Every hesitation, browned in."
}

// `tenths` is in tenths of a milliliter, and `doneness` is 1 when the crepe is golden.
// `steaming` is the part of the griddle, from 0 to 1, that has wet batter on it. `offer` is
// what the main button does, if anything.
pub data Readout {
  stage: Stage,
  cook: Cook?,
  tenths: Tally,
  doneness: F32,
  steaming: F64,
  advice: Advice,
  verdict: Verdict?,
  offer: Order?,
}

pub fn Readout.of(shift: Shift) -> Readout {
  spec poured = shift.kitchen.batter
  claim total(result.tenths) == 1200
  claim min(result.tenths.in_ladle, result.tenths.on_griddle) >= 0
    and min(result.tenths.on_rake, result.tenths.over_edge) >= 0
  claim is_close(result.tenths.in_ladle, batter.ladleful - poured.ladled)
  claim is_close(result.tenths.on_griddle, poured.cells.sum(cell => cell.raw + cell.cooked))
  claim is_close(result.tenths.on_rake, poured.wet_on_rake + poured.scraps_on_rake)
  claim is_close(result.tenths.over_edge, poured.tray.sum())
  claim (result.verdict is not none) == (shift.kitchen.stage == :served)
  claim if result.verdict is some(verdict) { verdict == shift.kitchen.pile.last()?.verdict }

  // Whoever flips when they're told to isn't then told that they should have waited.
  claim if judge.at_best(poured) returns verdict {
    result.advice is not :flip | :burning or verdict.remark is not :runny | :first_pale
  }

  // The main button never clears away a crepe of the player's that hasn't landed on the plate.
  claim (result.offer == :flip) == (shift.cook is none and shift.kitchen.stage == :raking)
  claim (result.offer == :new_ladle)
    == (shift.cook is not none
      or (shift.kitchen.stage == :served and shift.kitchen.seconds_in_stage() >= flight_seconds))

  kitchen = shift.kitchen
  doneness = judge.doneness(kitchen.batter, :first)
  Readout {
    stage: kitchen.stage,
    cook: shift.cook,
    tenths: in_tenths(kitchen.batter.tally()),
    doneness,
    steaming: steaming_part(kitchen),
    advice: advise(kitchen, doneness),
    verdict: if kitchen.stage == :served { kitchen.pile.last()?.verdict } else { none },
    offer: offer(shift),
  }
}

fn offer(shift: Shift) -> Order? {
  if shift.cook is not none { return :new_ladle }
  match shift.kitchen.stage {
    :pouring => none
    :raking => :flip
    :served if shift.kitchen.seconds_in_stage() >= flight_seconds => :new_ladle
    :served => none
  }
}

// Rounding the running totals, and not each figure, keeps their sum exact.
fn in_tenths(tally: Tally) -> Tally {
  claim if total(tally) == batter.ladleful { total(result) == 1200 }
  claim is_close(result.in_ladle, tally.in_ladle) and is_close(result.on_griddle, tally.on_griddle)
  claim is_close(result.on_rake, tally.on_rake) and is_close(result.over_edge, tally.over_edge)

  first = rounded(tally.in_ladle)
  first_two = rounded(tally.in_ladle + tally.on_griddle)
  first_three = rounded(tally.in_ladle + tally.on_griddle + tally.on_rake)
  all = rounded(tally.in_ladle + tally.on_griddle + tally.on_rake + tally.over_edge)
  Tally {
    in_ladle: first,
    on_griddle: first_two - first,
    on_rake: first_three - first_two,
    over_edge: all - first_three,
  }
}

fn rounded(specks: Int) -> Int { (specks + specks_per_tenth / 2).floor_div(specks_per_tenth) }

spec fn total(tally: Tally) -> Int {
  tally.in_ladle + tally.on_griddle + tally.on_rake + tally.over_edge
}

spec fn is_close(tenths: Int, specks: Int) -> Bool {
  -specks_per_tenth < tenths * specks_per_tenth - specks < specks_per_tenth
}

fn steaming_part(kitchen: Kitchen) -> F64 {
  if kitchen.stage == :served { return 0 }
  F64(kitchen.batter.cells.count(cell => cell.is_steaming())) / F64(grid.iron_spots.size)
}

fn advise(kitchen: Kitchen, doneness: F32) -> Advice {
  if kitchen.stage == :served { return :admire }
  if kitchen.stage == :pouring { return :pour }
  if doneness > 1.6 { return :burning }
  if doneness > judge.ready { return :flip }
  match kitchen.batter.cells.sum(cell => cell.cooked) * 100 / batter.ladleful {
    0..=49 => :sweep
    50..=79 => :setting
    else => :wait
  }
}
