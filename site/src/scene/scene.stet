// The picture of the kitchen, drawn from the counter up.
import browser
import graphics { Frame, RenderPass }
import page
import shading { Camera2d, Quad, Vec2, black, saturate, vec2 }
import ../rules/cell { Side }
import ../rules/kitchen { Kitchen, flight_steps }
import ./counter
import ./framing { Clearing, Framing }
import ./griddle
import ./heat_map
import ./ladle_art { LadlePose, bowl_center }
import ./paint { layer }
import ./plate
import ./rake_art { RakePose }
import ./served { Served }
import ./sheet { Pose, Sheet }
import ./steam { Steam }
import ./still_life
import ./surface { Surface }

// `pan` goes from 0 when the view is on the griddle to 1 when it's on the plate. `side_up` and
// `turn` are those of the crepe on top of the pile.
pub type Scene {
  pub shows_heat: Bool = false,
  heat_opacity: F32 = 0,
  pub side_up: Side = :first,
  turn: F32 = 1,
  surface: Surface,
  steam: Steam,
  in_air: Sheet? = none,
  pile: List<Served> = [],
  ladle: LadlePose = LadlePose {},
  rake: RakePose = RakePose {},
  pan: F32 = 0,
  framing: Framing,
}

pub fn Scene.new(canvas: HTMLCanvasElement) -> Scene {
  surface = Surface()
  sheet.warm_up(surface)
  Scene { surface, steam: Steam(), framing: fit(canvas) }
}

// Sizes the canvas to the window, and measures the room that the panels leave.
fn fit(canvas: HTMLCanvasElement) -> Framing {
  graphics.resize_to_display(canvas, most_pixels: 2_500_000)
  Framing {
    aspect: F32(max(canvas.width, 1)) / F32(max(canvas.height, 1)),
    for_iron: measure(".for-iron", canvas),
    for_crepe: measure(".for-crepe", canvas),
  }
}

fn measure(selector: Str, canvas: HTMLCanvasElement) -> Clearing {
  box = page.rect(selector) else panic("the page draws its clearings with its canvas")
  whole = vec2(F32(max(canvas.client_width, 1)), F32(max(canvas.client_height, 1)))
  size = vec2(F32(box.width), F32(box.height))
  Clearing { center: (vec2(F32(box.x), F32(box.y)) + size / 2) / whole, size: size / whole }
}

fn Scene.camera(self) -> Camera2d { @framing.camera(@pan) }

// The place that's shown at a point of the window, which runs from (0, 0) to (1, 1).
pub fn Scene.place_at(self, point: Vec2) -> Vec2 { @camera().top_left + point * @camera().size }

// Moves the things that are only there to be seen.
pub fn Scene.follow(edit self, kitchen: Kitchen, seconds: F32) {
  @ladle.follow(kitchen, seconds)
  @rake.follow(kitchen, seconds)
  @steam.follow(kitchen, seconds)

  // The view trails a little behind the sliding crepe, and reaches the plate when it does.
  @pan = if kitchen.stage == :served {
    flown(kitchen).pow(1.15)
  } else {
    saturate(@pan - seconds * 2)
  }

  @turn = saturate(@turn + seconds * (if @side_up == :first { 2 } else { -2 }))
  @heat_opacity = saturate(@heat_opacity + seconds * (if @shows_heat { 4 } else { -4 }))
}

// How much of its way a flipped or a served crepe has come.
fn flown(kitchen: Kitchen) -> F32 { saturate(F32(kitchen.steps_in_stage()) / F32(flight_steps)) }

pub fn Scene.draw(edit self, canvas: HTMLCanvasElement, kitchen: Kitchen) {
  @framing = fit(canvas)
  @match_air(kitchen)
  @match_pile(kitchen)
  @surface.show_tray(kitchen.batter.tray)
  @surface.show_cells(
    if kitchen.stage.side_on_iron is none { [] } else { kitchen.batter.cells[..] },
    kitchen.iron,
    is_mirrored: kitchen.stage.is_flipped,
  )

  Frame.new(canvas).render_to_screen(black, (edit pass) => {
    pass.camera = @camera()
    @draw_counter(edit pass)
    @draw_griddle(edit pass, kitchen.stage.is_flipped)
    layer(edit pass, @rake.area(), (edit paint) => @rake.paint(edit paint))
    layer(edit pass, @ladle.area(), (edit paint) => @ladle.paint(edit paint))
    @draw_pile(edit pass, kitchen)
    if @in_air is some(flying) {
      flying.draw(edit pass, Pose { center: Vec2.zero(), turn: flown(kitchen), is_tossed: true })
    }

    @steam.draw(edit pass)
  })
}

// Paints a crepe as it's flipped, and forgets it when it has landed.
fn Scene.match_air(edit self, kitchen: Kitchen) {
  if kitchen.stage != :flying {
    @in_air = none
  } else if @in_air is none {
    @in_air = Sheet.flipped(kitchen.batter.cells, @surface, kitchen.iron)
  }
}

// Paints each crepe that's new to the kitchen's pile, and forgets those that have left it.
fn Scene.match_pile(edit self, kitchen: Kitchen) {
  @pile.retain(shown => kitchen.pile.any(crepe => crepe.number == shown.number))
  for crepe in kitchen.pile[@pile.size..] {
    @pile.push(Served {
      number: crepe.number,
      sheet: Sheet.finished(crepe.cells, @surface, kitchen.iron),
    })
  }
}

fn Scene.draw_counter(self, edit pass: RenderPass) {
  everything = Quad.rectangle(@place_at(vec2(0.5, 0.5)), @camera().size, 0)
  layer(edit pass, everything, (edit paint) => counter.paint_planks(edit paint))
  still_life.draw(edit pass)
  layer(edit pass, Quad.square(bowl_center, 0.8), (edit paint) => ladle_art.paint_bowl(edit paint))
  layer(edit pass, Quad.square(plate.center, 1.4), (edit paint) => plate.paint_plate(edit paint))
}

fn Scene.draw_griddle(self, edit pass: RenderPass, is_flipped: Bool) {
  area = Quad.square(Vec2.zero(), 1.4)
  layer(edit pass, area, (edit paint) => griddle.paint_griddle(edit paint, @surface, is_flipped))
  if @heat_opacity == 0 { return }
  layer(edit pass, area, (edit paint) => {
    heat_map.paint_heat(edit paint, @surface.sample(paint.at), @heat_opacity)
  })
}

fn Scene.draw_pile(self, edit pass: RenderPass, kitchen: Kitchen) {
  for k, crepe in @pile {
    is_on_top = k == @pile.size - 1
    progress = if is_on_top and kitchen.stage == :served { flown(kitchen) } else { 1 }
    crepe.draw(edit pass, progress, if is_on_top { @turn } else { 1 })
  }
}
