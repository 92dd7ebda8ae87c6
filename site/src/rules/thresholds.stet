// The lines that the advice, the marks and the remarks go by. Those that have to agree share a
// name. The claims write their own numbers out, so moving a line here can't quietly move a rule.
import ./batter { specks_per_ml }
import ./cell { Percent, burnt, golden }

// A side's doneness is the browning of its median cell, and is 1 when that's golden. Each side
// stops being pale before it's ready, so that whoever does as they're told isn't called hasty.
pub const first_pale_doneness: F32 = 0.7
pub const flipping_doneness: F32 = 0.88
pub const second_pale_doneness: F32 = 0.25
pub const serving_doneness: F32 = 0.5

// Past golden, the judge first calls a side dark. Then the advice says that it's burning, while
// there's still time to save it. Once its median cell is burnt, the judge calls it charcoal.
pub const dark_doneness: F32 = 1.4
pub const burning_doneness: F32 = 1.6
pub const charcoal_doneness: F32 = F32(burnt) / F32(golden)

// A side may have this much burnt, for its lace, before it's called dark or its mark is capped.
pub const forgiven_percent: Percent = 10

// With more than this burnt, it's charcoal whatever its doneness, and the advice says it's burning.
pub const charcoal_percent: Percent = 25

// The warning that a crepe is setting comes once more than this much of its area is half set, or
// this much of its batter is cooked. It turns into "Hands off" as more of it cooks.
pub const warning_half_set_percent: Percent = 10
pub const warning_cooked_percent: Percent = 50
pub const hands_off_cooked_percent: Percent = 80

// Tearing off a nick brings that warning too, and any more costs a crepe all praise.
// A bad tear is worse than any fault but charcoal.
pub const nick = 2 * specks_per_ml
pub const bad_tear = 5 * specks_per_ml

// This much raw batter clings to a crepe as it's flipped. With any more, it splashes, and the judge
// calls it wet on top.
pub const most_raw = 20 * specks_per_ml

// The judge passes over a spill of this much.
pub const most_spilled = 6 * specks_per_ml

// Anything narrower is a pancake.
pub const least_width_cm = 25

// A lower mark for roundness or evenness is a fault.
pub const fair_mark: Percent = 80

// A crepe with less evenness is a heap, which is worse than a nick.
pub const heap_mark: Percent = 50

pub const superb_score: Percent = 90
