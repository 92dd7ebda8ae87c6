// The raw batter that flies off a crepe as it's flipped.
import ./batter { Batter }
import ./current
import ./grid { cell_count }
import ./laws { is_fair_splash, is_share, only_raw_moved }
import ./thresholds { most_raw }

pub fn splash(edit batter: Batter) {
  claim is_fair_splash(old batter, batter)

  raw = batter.cells.sum(cell => cell.raw)
  excess = raw - most_raw
  if excess <= 0 { return }

  // What a cell's share is rounded down by is passed on to the next, so the total is exact.
  var owed = 0
  for spot in 0..cell_count {
    invariant 0 <= owed < raw and only_raw_moved(old batter, batter)
    invariant (batter.tray.sum() - (old batter).tray.sum()) * raw + owed
      == excess * (old batter).cells[..spot].sum(cell => cell.raw)
    invariant every later in spot..cell_count { batter.cells[later] == (old batter).cells[later] }
    invariant every done in 0..spot {
      is_share((old batter).cells[done].raw, batter.cells[done].raw, excess, raw)
    }

    owed += batter.cells[spot].raw * excess
    batter.spill(spot, current.arc_below(grid.place_of(spot)), owed / raw)
    owed %= raw
  }
}
