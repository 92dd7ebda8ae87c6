// The figures and the advice that the page shows.
import ./batter { Batter, Tally, specks_per_ml }
import ./cell { Side }
import ./cooks { Cook }
import ./grid
import ./judge { Verdict }
import ./kitchen { Kitchen, Stage }
import ./laws { calls_for_warning, is_burnt_over, is_cooked_to, is_fair_knock }
import ./measures { Spoilage }
import ./shift { Order, Shift }
import ./thresholds { burning_doneness, charcoal_percent, flipping_doneness, serving_doneness }
import ./warning

const specks_per_tenth = specks_per_ml / 10

pub table Advice | words: Str {
  pour           | "Hold over the middle until the ladle is empty."
  sweep          | "Drag round and round, from the middle outward."
  setting        | "It's setting. The rake will tear the dull patches."
  wait           | "Hands off, and let it brown."
  flip           | "It smells ready. Flip it!"
  freckle        | "Let the other side freckle."
  serve          | "It's ready. Serve it!"
  burning        | "It's burning!"
  admire         | "Every hesitation, browned in."
}

// `tenths` is in tenths of a milliliter, and `progress` is 1 when the side in hand is done.
// `steaming` is the part of the griddle, from 0 to 1, that has wet batter on it. `offer` is
// what the main button does, if anything.
pub data Readout {
  stage: Stage,
  cook: Cook?,
  tenths: Tally,
  progress: F32,
  steaming: F64,
  advice: Advice,
  verdict: Verdict?,
  offer: Order?,
  can_knock: Bool,
}

pub fn Readout.of(shift: Shift) -> Readout {
  spec poured = shift.kitchen.batter
  claim total(result.tenths) == 1200
  claim min(result.tenths.in_ladle, result.tenths.on_griddle) >= 0
    and min(result.tenths.on_rake, result.tenths.over_edge) >= 0
  claim is_close(result.tenths.in_ladle, batter.ladleful - poured.ladled)
  claim is_close(result.tenths.on_griddle, poured.cells.sum(cell => cell.raw + cell.cooked))
  claim is_close(result.tenths.on_rake, poured.wet_on_rake + poured.scraps_on_rake)
  claim is_close(result.tenths.over_edge, poured.tray.sum())
  claim (result.verdict is not none) == (shift.kitchen.stage == :served)
  claim if result.verdict is some(verdict) { verdict == shift.kitchen.pile.last()?.verdict }

  // Nobody is told to drag a crepe that's setting, or that the rake has begun to tear.
  claim if result.advice == :sweep { not calls_for_warning(poured) }
  claim if shift.kitchen.stage == :raking {
    result.advice is :sweep | :setting | :wait | :flip | :burning
  }

  claim if result.advice is :sweep | :setting | :wait {
    shift.kitchen.stage == :raking
      and (result.advice == :wait) == is_cooked_to(80, poured)
      and (result.advice != :sweep) == shift.kitchen.is_setting()
  }

  // Nobody is left to wait while a quarter of the side on the iron is black.
  claim if shift.kitchen.stage == :raking and is_burnt_over(25, poured, :first) {
    result.advice == :burning
  }

  claim if shift.kitchen.stage == :freckling and is_burnt_over(25, poured, :second) {
    result.advice == :burning
  }

  // Whoever flips or serves when they're told to isn't then told that they should have waited.
  claim if not shift.kitchen.stage.is_flipped and result.advice is :flip | :burning {
    every served: Batter {
      if judge.judge(poured, served) returns verdict { verdict.remark is not :runny | :first_pale }
    }
  }

  claim if shift.kitchen.stage.is_flipped and result.advice is :serve | :burning {
    if judge.judge(shift.kitchen.lifted, poured) returns verdict { verdict.remark != :second_pale }
  }

  claim if result.advice == :flip { shift.kitchen.stage == :raking }
  claim if result.advice == :serve { shift.kitchen.stage == :freckling }

  // The main button does nothing while the player's crepe is in the air, and never clears away one
  // that hasn't reached the plate.
  claim (result.offer == :flip_or_serve)
    == (shift.cook is none and shift.kitchen.stage is :raking | :freckling)
  claim (result.offer == :new_ladle)
    == (shift.cook is not none
      or (shift.kitchen.stage == :served and shift.kitchen.steps_in_stage() >= 72))

  // The rake's figure is a button just when a knock would do something.
  claim result.can_knock
    == (shift.cook is none and shift.kitchen.stage == :raking and poured.wet_on_rake > 0)

  kitchen = shift.kitchen
  side: Side = if kitchen.stage.is_flipped { :second } else { :first }
  doneness = measures.doneness(kitchen.batter, side)
  Readout {
    stage: kitchen.stage,
    cook: shift.cook,
    tenths: in_tenths(kitchen.batter.tally()),
    progress: if kitchen.stage.is_flipped { doneness / serving_doneness } else { doneness },
    steaming: steaming_part(kitchen),
    advice: advise(kitchen, side, doneness),
    verdict: if kitchen.stage == :served { kitchen.pile.last()?.verdict } else { none },
    offer: offer(shift),
    can_knock: shift.can_knock(),
  }
}

fn offer(shift: Shift) -> Order? {
  if shift.cook is not none { return :new_ladle }
  match shift.kitchen.stage {
    :raking | :freckling => :flip_or_serve
    :served if shift.kitchen.is_on_plate() => :new_ladle
    :pouring | :flying | :served => none
  }
}

// Rounding the running totals, and not each figure, keeps their sum exact.
fn in_tenths(tally: Tally) -> Tally {
  claim if total(tally) == batter.ladleful { total(result) == 1200 }
  claim is_close(result.in_ladle, tally.in_ladle) and is_close(result.on_griddle, tally.on_griddle)
  claim is_close(result.on_rake, tally.on_rake) and is_close(result.over_edge, tally.over_edge)

  first = rounded(tally.in_ladle)
  first_two = rounded(tally.in_ladle + tally.on_griddle)
  first_three = rounded(tally.in_ladle + tally.on_griddle + tally.on_rake)
  all = rounded(tally.in_ladle + tally.on_griddle + tally.on_rake + tally.over_edge)
  Tally {
    in_ladle: first,
    on_griddle: first_two - first,
    on_rake: first_three - first_two,
    over_edge: all - first_three,
  }
}

// However they're rounded, the griddle's figure rises at a knock by just what the rake's falls by.
pub proof fn knock_moves_figures_alike(before: Batter, after: Batter) {
  require is_fair_knock(before, after)
  claim if in_tenths(before.tally()) returns was {
    if in_tenths(after.tally()) returns now {
      now.on_griddle - was.on_griddle == was.on_rake - now.on_rake >= 0
        and (now.in_ladle, now.over_edge) == (was.in_ladle, was.over_edge)
    }
  }
}

fn rounded(specks: Int) -> Int { (specks + specks_per_tenth / 2).floor_div(specks_per_tenth) }

spec fn total(tally: Tally) -> Int {
  tally.in_ladle + tally.on_griddle + tally.on_rake + tally.over_edge
}

spec fn is_close(tenths: Int, specks: Int) -> Bool {
  -specks_per_tenth < tenths * specks_per_tenth - specks < specks_per_tenth
}

fn steaming_part(kitchen: Kitchen) -> F64 {
  if kitchen.stage.side_on_iron is none { return 0 }
  F64(kitchen.batter.cells.count(cell => cell.is_steaming())) / F64(grid.iron_spots.size)
}

fn advise(kitchen: Kitchen, side: Side, doneness: F32) -> Advice {
  if kitchen.stage == :served { return :admire }
  if kitchen.stage == :pouring { return :pour }
  if kitchen.stage == :flying { return :freckle }
  if doneness > burning_doneness or is_burning(kitchen.batter, side, doneness) { return :burning }
  if kitchen.stage == :freckling {
    return if doneness >= serving_doneness { :serve } else { :freckle }
  }

  if doneness > flipping_doneness { return :flip }
  if not kitchen.is_setting() { return :sweep }
  if warning.says_hands_off(kitchen.batter) { :wait } else { :setting }
}

// The side is charcoal already, or soon will be.
fn is_burning(batter: Batter, side: Side, doneness: F32) -> Bool {
  doneness > burning_doneness or Spoilage.of(batter, side).is_burnt_over(charcoal_percent)
}
