// The canvas that the kitchen is drawn on, and the GPU that draws it.
import browser
import gpu

pub var canvas: HTMLCanvasElement? = none

// It's none until the browser has answered.
pub var has_gpu: Bool? = none

pub fn draw_on(element: HTMLCanvasElement) { @canvas = element }

// A browser may take its GPU away, as after a long sleep, and then have none for a while.
task find_gpu {
  loop {
    @has_gpu = await gpu.start()
    if @has_gpu == true {
      await gpu.lost()
      @has_gpu = none
    }

    await sleep(2s)
  }
}
