// The warning that a crepe is setting. Its first stage is "It's setting", and its second is "Hands
// off". These look only at the batter as it is now, and the kitchen remembers that it has warned.
import ./batter { Batter }
import ./laws { calls_for_warning, is_cooked_to }
import ./thresholds {
  hands_off_cooked_percent, nick, warning_cooked_percent, warning_half_set_percent,
}

pub fn is_due(batter: Batter) -> Bool {
  claim result == calls_for_warning(batter)

  // It's asked in every step of a stroke, so it goes over the cells only once.
  var area = 0, half_set = 0, raw = 0, cooked = 0
  for cell in batter.cells {
    raw += cell.raw
    cooked += cell.cooked
    if cell.is_in_crepe() {
      area += 1
      if cell.is_half_set() { half_set += 1 }
    }
  }

  100 * half_set > warning_half_set_percent * area
    or batter.scraps_on_rake >= nick
    or 100 * cooked >= warning_cooked_percent * (raw + cooked)
}

// So little is still raw that there's nothing left to spread.
pub fn says_hands_off(batter: Batter) -> Bool {
  claim result == is_cooked_to(80, batter)

  (raw, cooked) = (batter.cells.sum(cell => cell.raw), batter.cells.sum(cell => cell.cooked))
  100 * cooked >= hands_off_cooked_percent * (raw + cooked)
}
