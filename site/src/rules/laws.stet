// What may happen to the batter, in words for claims to use. None of this ever runs, and it calls
// none of the code that it judges.
import ./batter { Batter, only_raw_moved }
import ./cell { Cell }
import ./grid { Spot, cell_count }

// Raw batter has moved, and some half-set cells may have been torn off whole and stuck to the rake.
pub spec fn only_raked(before: Batter, after: Batter) -> Bool {
  after.scraps_on_rake == before.scraps_on_rake + torn_off(before, after)
    and every spot in 0..cell_count { is_raked(before.cells[spot], after.cells[spot]) }
}

spec fn is_raked(was: Cell, now: Cell) -> Bool {
  now == Cell { ..was, raw: now.raw } or (was.cooked > was.raw > 0 and now == Cell { raw: now.raw })
}

spec fn torn_off(before: Batter, after: Batter) -> Int {
  range_list(0, cell_count).sum(spot => torn_from(before.cells[spot], after.cells[spot]))
}

spec fn torn_from(was: Cell, now: Cell) -> Int {
  if now.cooked < was.cooked { was.raw + was.cooked } else { 0 }
}

pub proof fn nothing_is_torn_yet(batter: Batter) { claim only_raked(batter, batter) }

pub proof fn then_flowed(start: Batter, raked: Batter, after: Batter) {
  require only_raked(start, raked), only_raw_moved(raked, after)
  claim only_raked(start, after)
}

pub proof fn then_tore(start: Batter, raked: Batter, after: Batter, spot: Spot) {
  require only_raked(start, raked), raked.cells[spot] == start.cells[spot]
  require start.cells[spot].cooked > start.cells[spot].raw > 0, after.cells[spot] == Cell {}
  require after.scraps_on_rake
    == raked.scraps_on_rake + start.cells[spot].raw + start.cells[spot].cooked
  require every other in 0..cell_count { other == spot or after.cells[other] == raked.cells[other] }
  claim only_raked(start, after)

  sum_differs_at(
    range_list(0, cell_count),
    spot,
    other => torn_from(start.cells[other], raked.cells[other]),
    other => torn_from(start.cells[other], after.cells[other]),
  )
}
