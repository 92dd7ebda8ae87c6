// The steam that rises from batter while it sets, and the smoke that rises once it burns.
import gpu
import graphics { RenderPass }
import random { Rng }
import shading { Quad, Rgba, Vec2, noise, rgba, smoothstep, vec2 }
import ../rules/grid
import ../rules/kitchen { Kitchen }
import ./paint { clouds }

const mist: Rgba = rgba(1, 1, 1, 0.42)
const smoke: Rgba = rgba(0.1, 0.1, 0.1, 1)
const life_seconds: F32 = 2.4

// The chance, at each step, that one cell is looked at for a puff.
const puff_chance = 0.6

// The draft from the window, which carries a puff this far in its life.
const draft = vec2(0.75, -0.5)

// `age` goes from 0 to 1, and `seed` gives each puff its own shape.
data Puff { source: Vec2, seed: F32, color: Rgba, age: F32 = 0 }

pub type Steam { puffs: List<Puff> = [], rng: Rng }

pub fn Steam.new() -> Steam { Steam { rng: random.new(1) } }

pub fn Steam.follow(edit self, kitchen: Kitchen, seconds: F32) {
  for edit puff in @puffs { puff.age += seconds / life_seconds }
  @puffs.retain(puff => puff.age < 1)
  side = kitchen.stage.side_on_iron else return
  if @rng.float() > puff_chance { return }

  spot = @rng.choice(grid.iron_spots) else return
  cell = kitchen.batter.cells[if side == :second { grid.mirrored(spot) } else { spot }]
  color = if cell.is_burnt_on(side) { smoke } else if cell.is_steaming() { mist } else { return }

  @puffs.push(Puff { source: grid.place_of(spot), seed: F32(@rng.float() * 100), color })
}

pub fn Steam.draw(self, edit pass: RenderPass) {
  if @puffs.is_empty() { return }
  pass.draw_quads(
    gpu.Buffer.of(@puffs),
    :alpha,
    puff => Quad.square(puff.center(), puff.radius()),
    (pixel, puff) => puff.color_at(pixel.position_2d()),
  )
}

fn Puff.center(self) -> Vec2 { @source + draft * (@age * (0.3 + @age * 0.7)) }

fn Puff.radius(self) -> F32 { 0.18 + @age * 0.36 }

// Noise that's bent by more noise curls into wisps.
fn Puff.color_at(self, place: Vec2) -> Rgba {
  at = (place - @center()) / @radius()
  eddy = at * 1.3 + vec2(@seed, @age * 1.5)
  curl = vec2(noise(eddy), noise(eddy + 30)) * (1 + @age * 2)
  wisps = smoothstep(0.35, 0.85, clouds(at * 1.4 + curl + @seed))
  fade = smoothstep(0, 0.15, @age) * (1 - @age)
  @color.rgb().with_alpha(@color.a * wisps * smoothstep(1, 0.2, at.length()) * fade)
}
