// The wave of batter that the rake gathers in one step, and heaps up again in front of its bar.
import shading { Vec2, floor, mix, vec2 }
import ./bar { Bar, half_length }
import ./batter { Batter }
import ./cell { Specks }
import ./current
import ./grid
import ./laws { is_all_on_iron, only_raw_moved }

// The wave is divided into lanes, side by side. There are a few beyond each end of the bar, and
// what slips into those is left behind as a ridge.
const lane_count = 29
const lane_width: F32 = half_length / 11
const half_width: F32 = lane_width * F32(lane_count - 1) / 2

// How far in front of the bar it reaches.
const reach: F32 = 0.14

pub type Wave { lanes: [F32; lane_count] = [0; lane_count], pub readonly total: Specks = 0 }

pub fn Wave.new() -> Wave { Wave {} }

// Adds batter that was gathered this far along the bar. Some of it is squeezed to either side.
pub fn Wave.add(edit self, along: F32, amount: Specks) {
  lane = ((along + half_width) / lane_width).round().to_int_clamped(1, lane_count - 2)
  for offset in -1..=1 { @lanes[lane + offset] += F32(amount) }
  @total += amount
}

// Moves up to `amount` from the rake to the griddle, in this wave's shape.
pub fn Wave.heap_up(self, edit batter: Batter, bar: Bar, amount: Specks) {
  claim only_raw_moved(old batter, batter) and batter.ladled == old batter.ladled
  claim if is_all_on_iron(old batter) { is_all_on_iron(batter) }

  if @total == 0 { return }
  spots =
    grid.spots_within(bar.center + bar.facing * (reach / 2), vec2(reach / 2, half_width).length())
  heights = spots.map(spot => @height_at(bar.locate(grid.place_of(spot))))
  volume = heights.sum()
  for k, spot in spots {
    if heights[k] == 0 { continue }
    share = amount * heights[k] / volume
    batter.wipe_rake(spot, share)
    if not grid.is_on_iron(spot) {
      batter.spill(spot, current.arc_below(grid.place_of(spot)), share)
    }
  }
}

// Only the ratios of these heights matter.
fn Wave.height_at(self, place: Vec2) -> Size {
  if not (0 < place.x < reach and place.y.abs() < half_width) { return 0 }
  across = (place.y + half_width) / lane_width
  lane = floor(across).to_int_clamped(0, lane_count - 2)
  crest = mix(@lanes[lane], @lanes[lane + 1], across - F32(lane)) / F32(@total)
  (crest * (1 - (place.x / reach).powi(2)) * 10_000).to_int_clamped(0, 100_000)
}
