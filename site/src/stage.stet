// The canvas, and the loop that keeps it painted.
import browser
import ./art/brush { Brush }
import ./art/clock { reading }
import ./art/court { draw_court }
import ./art/layout { Layout }
import ./art/motion { Motion }
import ./rules/scene { Scene }

pub view Stage(scene: Scene) {
  fn animate(canvas: HTMLCanvasElement) {
    pen = canvas.get_context("2d") else return
    var motion = Motion(), last_frame = await Window.next_frame()
    loop {
      if Window.matches_media("(prefers-reduced-motion: reduce)") { motion = Motion.still(scene) }
      layout = fit(canvas, pen)
      draw_court(Brush { pen }, layout, scene, motion)
      now = await Window.next_frame()

      // A hidden tab gets no frames, so a long gap counts as a short one.
      motion.advance(scene, (now - last_frame).clamp(0.0, 250.0) / 1000.0)
      last_frame = now
    }
  }

  clock = if scene.is_cracked { "cracked water clock" } else { "water clock" }

  <canvas
    id="stage"
    width="1080"
    height="478"
    role="img"
    aria-label="The court and its {clock}: {reading(scene.drops_left)}"
    on.mount={await animate(element)}
  ></canvas>
  <ol class="sr-only thoughts" aria-label="What the jurors picture">
    for juror, bubble in scene.bubbles key juror { <li>{bubble.description()}</li> }
  </ol>
}

// Gives the canvas one pixel for each of the screen's, and scales the pen to the picture's units.
fn fit(canvas: HTMLCanvasElement, pen: CanvasRenderingContext2D) -> Layout {
  layout = Layout.for_screen(F64(canvas.client_width))
  scale = F64(canvas.client_width) * window.device_pixel_ratio / layout.width
  (width, height) = (pixels(layout.width * scale), pixels(layout.height() * scale))
  if canvas.width != width or canvas.height != height {
    canvas.width = width
    canvas.height = height
  }

  pen.set_transform(scale, 0, 0, scale, 0, 0)
  layout
}

fn pixels(length: F64) -> Int { length.round().to_int_clamped(1, 8192) }
