// The wooden rake. It pushes a wave ahead of it, leaves a film behind, and tears what's half set.
import shading { Vec2, mix, noise, smoothstep, vec2 }
import ./bar { Bar, half_length }
import ./batter { Batter, specks_per_ml }
import ./cell { Specks, film }
import ./grid { Spot }
import ./laws { is_all_on_iron, only_raked }
import ./wave { Wave }

// The furthest that it can be dragged in one step.
const top_speed: F32 = 0.075

// The width of the strip that the bar rests on.
const footprint: F32 = 0.04

// A cook tilts the bar near the middle, so that what it scrapes slides this far toward the edge.
const outward_slip: F32 = 0.04

// The most wet batter that clings to the wood.
pub const full_coat = 2 * specks_per_ml

// It can't scrape a cooked layer any cleaner than this.
const least_raw = film / 5

// `last_touch` is where the bar's middle last touched the griddle. `speed` is in griddle radii for
// each step.
pub type Rake {
  pub readonly bar: Bar,
  pub readonly is_down: Bool = false,
  pub readonly last_touch: Vec2 = Vec2.zero(),
  speed: F32 = 0,
  traveled: F32 = 0,
}

pub fn Rake.new() -> Rake { Rake { bar: Bar.ready_at(Vec2.zero()) } }

pub fn Rake.hover(edit self, over: Vec2) {
  (@bar, @is_down, @speed) = (Bar.ready_at(over), false, 0)
}

// One step with the rake held down. It stays on the griddle, wherever the hand goes.
pub fn Rake.drag(edit self, edit batter: Batter, toward: Vec2) {
  claim only_raked(old batter, batter) and batter.ladled == old batter.ladled
  claim batter.heat_received() == old batter.heat_received()
  claim if is_all_on_iron(old batter) { is_all_on_iron(batter) }

  goal = toward / max(toward.length(), 1)
  if not @is_down { @hover(goal) }
  @is_down = true

  pull = (goal - @bar.center) * 0.25
  motion = pull * (top_speed / max(pull.length(), top_speed))
  before = @bar.leading(motion)
  @bar = before.dragged(motion)
  @last_touch = @bar.center
  @speed = mix(@speed, motion.length(), 0.3)
  @traveled += motion.length()
  @sweep(edit batter, before)
}

fn Rake.sweep(self, edit batter: Batter, before: Bar) {
  claim only_raked(old batter, batter) and batter.ladled == old batter.ladled
  claim batter.heat_received() == old batter.heat_received()
  claim if is_all_on_iron(old batter) { is_all_on_iron(batter) }

  var wave = Wave()
  slip =
    @bar.facing.cross(@bar.center.normalize_or_zero()) * outward_slip * (1 - @bar.center.length())
  spots = grid.spots_within(@bar.center, half_length + top_speed)
  proof laws.nothing_is_torn_yet(batter)
  for k, spot in spots {
    // Each cell either tears or is leveled, and a lemma carries the law past each of those.
    invariant only_raked(old batter, batter)

    // A cell is met only once, so one that tears was already half set when the step began.
    invariant every later in k..spots.size {
      batter.cells[spots[later]] == (old batter).cells[spots[later]]
    }

    spec so_far = batter
    place = @bar.locate(grid.place_of(spot))
    if place.x > 0 or place.y.abs() > half_length or not grid.is_on_iron(spot) { continue }
    if place.x < -footprint and not @bar.has_reached(before, grid.place_of(spot)) { continue }
    was_ahead_by = before.locate(grid.place_of(spot)).x
    if was_ahead_by > 0 and batter.cells[spot].is_half_set() and @snags(place.y) {
      batter.tear(spot)
      proof laws.then_tore(old batter, so_far, batter, spot)
    } else if was_ahead_by > -footprint {
      wave.add(place.y + slip, level(edit batter, spot, @gap(place.y)))
      proof laws.then_flowed(old batter, so_far, batter)
    }
  }

  clinging = min(wave.total / 50, max(full_coat - (batter.wet_on_rake - wave.total), 0))
  wave.heap_up(edit batter, @bar, wave.total - clinging)
}

// Scrapes a cell down to the gap under the bar, and returns what came off it.
fn level(edit batter: Batter, spot: Spot, gap: Specks) -> Specks {
  excess = max(batter.cells[spot].raw - max(gap - batter.cells[spot].cooked, least_raw), 0)
  batter.wet_rake(spot, excess)
  excess
}

// The bar planes on the batter, so it sinks wherever the hand slows. It has a slight belly,
// which traces the hand's path, and its grain combs finer lines.
fn Rake.gap(self, along: F32) -> Specks {
  planing = mix(0.55, 0.92, smoothstep(0, 0.016, @speed)) + @speed
  belly = smoothstep(0.075, 0, along.abs()) * 0.25
  grain = (noise(vec2(along * 34, 0.5)) - 0.5) * 0.12
  ((planing - belly + grain) * F32(film)).to_int_clamped(0, 2 * film)
}

// Whether this part of the bar would catch on a half-set skin. Once caught, it rips for a while.
fn Rake.snags(self, along: F32) -> Bool { noise(vec2(along * 13, @traveled * 3.5)) > 0.66 }
