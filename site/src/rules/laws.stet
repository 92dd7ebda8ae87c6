// What may happen to the batter, and what it can look like, in words for claims to use. None of
// this ever runs, and it calls none of the code that it judges.
import ./batter { Batter, specks_per_ml }
import ./cell { Cell, Side, film, golden }
import ./grid { Spot, cell_count }
import ./iron { Iron }

// Nothing has been ladled, and no trace is left of any batter before.
pub spec fn is_clean(batter: Batter) -> Bool {
  batter.ladled == 0
    and batter.wet_on_rake == 0
    and batter.scraps_on_rake == 0
    and batter.tray.all(specks => specks == 0)
    and batter.cells.all(cell => cell == Cell {})
}

// What's counted as on the griddle really is, and none of it hangs in the air beside the iron.
pub spec fn is_all_on_iron(batter: Batter) -> Bool {
  every spot in 0..cell_count {
    grid.is_on_iron(spot) or batter.cells[spot].raw + batter.cells[spot].cooked == 0
  }
}

// Every cell is as it was, apart from how much raw batter it has, and so are the scraps.
pub spec fn only_raw_moved(before: Batter, after: Batter) -> Bool {
  after.scraps_on_rake == before.scraps_on_rake
    and after.heat_received() == before.heat_received()
    and every spot in 0..cell_count {
      after.cells[spot] == Cell { ..before.cells[spot], raw: after.cells[spot].raw }
    }
}

// The cell has received just this much heat, keeps all of its batter, and is no less cooked.
pub spec fn is_cooked_by(heat: Int, before: Cell, after: Cell) -> Bool {
  after.received == before.received + heat
    and after.raw + after.cooked == before.raw + before.cooked
    and after.cooked >= before.cooked
    and after.first_browning >= before.first_browning
    and after.second_browning == before.second_browning
    and after.cooked + after.first_browning <= before.cooked + before.first_browning + heat
}

// The cell has received just this much heat, and keeps all of its batter and its first side. Its
// second side has browned only if none of it was raw, and the iron was hot enough.
pub spec fn is_freckled_by(heat: Int, degrees: Int, before: Cell, after: Cell) -> Bool {
  after.received == before.received + heat
    and after.raw + after.cooked == before.raw + before.cooked
    and after.cooked >= before.cooked
    and after.first_browning == before.first_browning
    and after.second_browning >= before.second_browning
    and after.cooked + after.second_browning <= before.cooked + before.second_browning + heat
    and ((before.raw == 0 and degrees > 130) or after.second_browning == before.second_browning)
}

// The law of a whole step on the first side, in which batter moves and cooks at once.
pub spec fn is_fair_step(before: Batter, iron: Iron, after: Batter, iron_after: Iron) -> Bool {
  after.scraps_on_rake == before.scraps_on_rake + torn_in_step(before, iron, after, iron_after)
    and every spot in 0..cell_count {
      (was, now, heat) = (before.cells[spot], after.cells[spot], given(iron, iron_after, spot))
      heat <= iron.heat[spot]
        and if is_torn(was, now, heat) {
          was.cooked > was.raw > 0 and has_only_cooked(Cell {}, now, heat, iron.degrees(spot))
        } else {
          has_only_cooked(was, now, heat, iron.degrees(spot))
        }
    }
}

spec fn given(iron: Iron, iron_after: Iron, spot: Spot) -> Int {
  iron_after.to_batter[spot] - iron.to_batter[spot]
}

// A torn cell starts again from nothing, though raw batter may run into the hole in the same step.
spec fn is_torn(was: Cell, now: Cell, heat: Int) -> Bool { now.received < was.received + heat }

// Its raw layer may have come or gone. The rest has only grown, and by no more than this heat.
spec fn has_only_cooked(was: Cell, now: Cell, heat: Int, degrees: Int) -> Bool {
  now.received == was.received + heat
    and now.cooked >= was.cooked
    and now.first_browning >= was.first_browning
    and now.second_browning == was.second_browning
    and now.cooked + now.first_browning <= was.cooked + was.first_browning + heat
    and (degrees > 130 or now.first_browning == was.first_browning)
}

spec fn torn_in_step(before: Batter, iron: Iron, after: Batter, iron_after: Iron) -> Int {
  range_list(0, cell_count).sum(spot => {
    (was, now) = (before.cells[spot], after.cells[spot])
    if is_torn(was, now, given(iron, iron_after, spot)) { was.raw + was.cooked } else { 0 }
  })
}

// The law of a whole step on the second side. Nothing moves, and each cell cooks by the heat that
// the iron gives up at its mirrored spot.
pub spec fn is_fair_second_step(
  before: Batter,
  iron: Iron,
  after: Batter,
  iron_after: Iron,
) -> Bool {
  after.ladled == before.ladled
    and after.wet_on_rake == before.wet_on_rake
    and after.scraps_on_rake == before.scraps_on_rake
    and after.tray == before.tray
    and every spot in 0..cell_count {
      under = grid.mirrored(spot)
      heat = given(iron, iron_after, under)
      heat <= iron.heat[under]
        and is_freckled_by(heat, iron.degrees(under), before.cells[spot], after.cells[spot])
    }
}

// The first side is as it was lifted, and the second has browned only by heat that came since.
pub spec fn is_finished_from(lifted: Batter, now: Batter) -> Bool {
  every spot in 0..cell_count {
    now.cells[spot].first_browning == lifted.cells[spot].first_browning
      and now.cells[spot].second_browning <= now.cells[spot].received - lifted.cells[spot].received
  }
}

pub spec fn has_no_freckles(batter: Batter) -> Bool {
  every spot in 0..cell_count { batter.cells[spot].second_browning == 0 }
}

// The raw batter over 20 ml has gone to the tray, and nothing else has changed. Every cell has
// given the same share of its own, to within a speck.
pub spec fn is_fair_splash(before: Batter, after: Batter) -> Bool {
  raw = before.cells.sum(cell => cell.raw)
  excess = max(raw - 20 * specks_per_ml, 0)
  only_raw_moved(before, after)
    and after.ladled == before.ladled
    and after.wet_on_rake == before.wet_on_rake
    and after.tray.sum() == before.tray.sum() + excess
    and every spot in 0..cell_count {
      (had, has) = (before.cells[spot].raw, after.cells[spot].raw)
      if excess == 0 { has == had } else { is_share(had, has, excess, raw) }
    }
}

// What's gone is `part` in every `whole` of what it had, rounded one way or the other.
pub spec fn is_share(had: Int, has: Int, part: Int, whole: Int) -> Bool {
  has <= had and -whole < (had - has) * whole - had * part < whole
}

// All the wet batter on the rake has gone to the cells, and nothing else has changed. Those that
// got any got the same, to within a speck.
pub spec fn is_fair_knock(before: Batter, after: Batter) -> Bool {
  only_raw_moved(before, after)
    and after.ladled == before.ladled
    and after.tray == before.tray
    and after.wet_on_rake == 0
    and every spot in 0..cell_count {
      gained(before, after, spot) >= 0 and every other in 0..cell_count {
        gained(before, after, other) == 0
          or gained(before, after, spot) <= gained(before, after, other) + 1
      }
    }
}

pub spec fn gained(before: Batter, after: Batter, spot: Spot) -> Int {
  after.cells[spot].raw - before.cells[spot].raw
}

// How many cells of the crepe can be seen. One with under an eighth of a film is only a smear.
spec fn area_of(batter: Batter) -> Int { batter.cells.count(cell => is_seen(cell)) }

spec fn is_seen(cell: Cell) -> Bool { 8 * (cell.raw + cell.cooked) >= film }

// Over a tenth of its area is half set, 2 ml has been torn off, or half of its batter is cooked.
pub spec fn calls_for_warning(batter: Batter) -> Bool {
  half_set = batter.cells.count(cell => is_seen(cell) and cell.cooked >= 3 * cell.raw > 0)
  10 * half_set > area_of(batter)
    or batter.scraps_on_rake >= 2 * specks_per_ml
    or is_cooked_to(50, batter)
}

// At least this much of the batter on the griddle is cooked, however much was spilled.
pub spec fn is_cooked_to(percent: Int, batter: Batter) -> Bool {
  100 * batter.cells.sum(cell => cell.cooked)
    >= percent * batter.cells.sum(cell => cell.raw + cell.cooked)
}

// Burnt is two and a half times as brown as golden.
spec fn is_burnt(cell: Cell, side: Side) -> Bool {
  2 * (if side == :second { cell.second_browning } else { cell.first_browning }) > 5 * golden
}

spec fn black_area(batter: Batter, side: Side) -> Int {
  batter.cells.count(cell => is_seen(cell) and is_burnt(cell, side))
}

// It's the part that's seen, rounded to the nearest percent.
pub spec fn percent_black(batter: Batter, side: Side) -> Int {
  area = area_of(batter)
  if area == 0 { 0 } else { (100 * black_area(batter, side) + area / 2) / area }
}

// Thin places burn first and hold little batter, so a side is measured by its area too.
pub spec fn is_burnt_over(percent: Int, batter: Batter, side: Side) -> Bool {
  burnt = batter.cells.sum(cell => if is_burnt(cell, side) { cell.raw + cell.cooked } else { 0 })
  100 * burnt > percent * batter.cells.sum(cell => cell.raw + cell.cooked)
    or 100 * black_area(batter, side) > percent * area_of(batter)
}

pub spec fn is_a_quarter_raw_or_burnt(batter: Batter, side: Side) -> Bool {
  raw_or_burnt =
    batter.cells.sum(cell => cell.raw + (if is_burnt(cell, side) { cell.cooked } else { 0 }))
  4 * raw_or_burnt >= batter.cells.sum(cell => cell.raw + cell.cooked)
    or percent_black(batter, side) >= 25
}

// Raw batter has moved, and some half-set cells may have been torn off whole and stuck to the rake.
pub spec fn only_raked(before: Batter, after: Batter) -> Bool {
  after.scraps_on_rake == before.scraps_on_rake + torn_off(before, after)
    and every spot in 0..cell_count { is_raked(before.cells[spot], after.cells[spot]) }
}

spec fn is_raked(was: Cell, now: Cell) -> Bool {
  now == Cell { ..was, raw: now.raw } or (was.cooked > was.raw > 0 and now == Cell { raw: now.raw })
}

spec fn torn_off(before: Batter, after: Batter) -> Int {
  range_list(0, cell_count).sum(spot => torn_from(before.cells[spot], after.cells[spot]))
}

spec fn torn_from(was: Cell, now: Cell) -> Int {
  if now.cooked < was.cooked { was.raw + was.cooked } else { 0 }
}

pub proof fn nothing_is_torn_yet(batter: Batter) { claim only_raked(batter, batter) }

pub proof fn then_flowed(start: Batter, raked: Batter, after: Batter) {
  require only_raked(start, raked), only_raw_moved(raked, after)
  claim only_raked(start, after)
}

pub proof fn then_tore(start: Batter, raked: Batter, after: Batter, spot: Spot) {
  require only_raked(start, raked), raked.cells[spot] == start.cells[spot]
  require start.cells[spot].cooked > start.cells[spot].raw > 0, after.cells[spot] == Cell {}
  require after.scraps_on_rake
    == raked.scraps_on_rake + start.cells[spot].raw + start.cells[spot].cooked
  require every other in 0..cell_count { other == spot or after.cells[other] == raked.cells[other] }
  claim only_raked(start, after)

  sum_differs_at(
    range_list(0, cell_count),
    spot,
    other => torn_from(start.cells[other], raked.cells[other]),
    other => torn_from(start.cells[other], after.cells[other]),
  )
}

pub proof fn then_cooked(
  start: Batter,
  raked: Batter,
  after: Batter,
  iron: Iron,
  iron_after: Iron,
) {
  require only_raked(start, raked), after.scraps_on_rake == raked.scraps_on_rake
  require every spot in 0..cell_count {
    heat = given(iron, iron_after, spot)
    heat <= iron.heat[spot]
      and has_only_cooked(raked.cells[spot], after.cells[spot], heat, iron.degrees(spot))
  }

  claim is_fair_step(start, iron, after, iron_after)
}
