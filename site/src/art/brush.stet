// A thin layer over the canvas, so that a drawing reads as a list of shapes.
import browser
import math { pi, tau }

pub const glaze = "#1b120d"
pub const clay = "#dd8a4a"
pub const dark_clay = "#b8652f"
pub const ivory = "#f8eed8"
pub const wine = "#a52a22"
pub const olive = "#5d7a2a"
pub const gold = "#f0c04f"
pub const water = "#4cc9d4"
pub const deep_water = "#0b6670"

const serif = `"Iowan Old Style", "Palatino Linotype", Palatino, Georgia, "Liberation Serif", serif`

// Shapes are written as SVG paths, with y pointing down.
pub data Brush { pen: CanvasRenderingContext2D }

pub fn Brush.fill(self, color: Str, path: Str) {
  @pen.fill_style = color
  @pen.fill(Path2D(path))
}

pub fn Brush.line(self, color: Str, width: F64, path: Str) {
  @pen.stroke_style = color
  @pen.line_width = width
  @pen.line_cap = :round
  @pen.line_join = :round
  @pen.stroke(Path2D(path))
}

pub fn Brush.outlined(self, color: Str, path: Str) {
  @fill(color, path)
  @line(glaze, 1.5, path)
}

pub fn Brush.disc(self, color: Str, x: F64, y: F64, radius: F64) {
  @pen.fill_style = color
  @pen.begin_path()
  @pen.arc(x, y, radius, 0, tau)
  @pen.fill()
}

pub fn Brush.box(self, color: Str, x: F64, y: F64, width: F64, height: F64) {
  @pen.fill_style = color
  @pen.fill_rect(x, y, width, height)
}

// The text is centered on x, and squeezed if it's wider than `room`.
pub fn Brush.write(self, color: Str, text: Str, x: F64, y: F64, size: F64, room: F64 = 400.0) {
  @pen.font = "700 {size}px {serif}"
  @pen.text_align = :center
  @pen.fill_style = color
  @pen.fill_text(text, x, y, room)
}

// Draws with the origin moved to (x, y). The tilt is in degrees, clockwise before any mirroring.
pub fn Brush.at(
  self,
  x: F64,
  y: F64,
  draw: fn(),
  scale: F64 = 1.0,
  tilt: F64 = 0.0,
  is_mirrored: Bool = false,
) {
  @pen.save()
  @pen.translate(x, y)
  @pen.scale(if is_mirrored { -scale } else { scale }, scale)
  @pen.rotate(tilt * pi / 180.0)
  draw()
  @pen.restore()
}

pub fn Brush.inside(self, path: Str, draw: fn()) {
  @pen.save()
  @pen.clip(Path2D(path), :nonzero)
  draw()
  @pen.restore()
}

pub fn Brush.faded(self, opacity: F64, draw: fn()) {
  @pen.save()
  @pen.global_alpha = @pen.global_alpha * opacity.clamp(0.0, 1.0)
  draw()
  @pen.restore()
}
