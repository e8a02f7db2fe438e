// Flat shapes on a canvas, and the game's colors.
import browser
import math { tau }
import ./camera { Pixel }
import ../rules/stroke { Side }

pub const ink = "#1b1d24"
pub const night = "#12141b"
pub const paint = "#d2372c"
pub const plaster = "#f6f1e6"
pub const maple = "#e4bd83"

pub table color_of(side: Side) -> Str {
  :you   => "#0f7fc0"
  :rival => "#9340d0"
}

pub data Brush { pen: CanvasRenderingContext2D }

// Readies a canvas for a picture of the given size, with a pixel for each of the screen's.
pub fn Brush.on(canvas: HTMLCanvasElement, width: F64, height: F64) -> Brush? {
  scale = (F64(canvas.client_width) * window.device_pixel_ratio / width).clamp(0.2, 3.0)
  columns = (width * scale).round().to_int_clamped(1, 4000)
  rows = (height * scale).round().to_int_clamped(1, 4000)
  if canvas.width != columns { canvas.width = columns }
  if canvas.height != rows { canvas.height = rows }

  pen = try canvas.get_context("2d")
  pen.set_transform(scale, 0, 0, scale, 0, 0)
  pen.clear_rect(0, 0, width, height)
  pen.line_cap = :round
  pen.line_join = :round
  Brush { pen }
}

fn Brush.trace(self, points: [Pixel]) {
  @pen.begin_path()
  for point in points { @pen.line_to(point.x, point.y) }
}

pub fn Brush.fill(self, corners: [Pixel], color: Str) {
  @trace(corners)
  @pen.fill_style = color
  @pen.fill()
}

// Fills a shape with one color at `from` that turns into another at `to`.
pub fn Brush.shade(self, corners: [Pixel], from: (Pixel, Str), to: (Pixel, Str)) {
  gradient = @pen.create_linear_gradient(from.0.x, from.0.y, to.0.x, to.0.y)
  gradient.add_color_stop(0, from.1)
  gradient.add_color_stop(1, to.1)
  @trace(corners)
  @pen.fill_style = gradient
  @pen.fill()
}

pub fn Brush.line(self, points: [Pixel], color: Str, thickness: F64) {
  @trace(points)
  @pen.stroke_style = color
  @pen.line_width = thickness
  @pen.stroke()
}

pub fn Brush.dotted(self, points: [Pixel], color: Str, thickness: F64) {
  @pen.set_line_dash([0.1, thickness * 2.4])
  @line(points, color, thickness)
  @pen.set_line_dash(List<F64>())
}

pub fn Brush.disc(self, center: Pixel, radius: F64, color: Str) {
  @pen.begin_path()
  @pen.arc(center.x, center.y, radius, 0, tau)
  @pen.fill_style = color
  @pen.fill()
}

pub fn Brush.label(self, text: Str, center: Pixel, size: F64, color: Str) {
  @pen.font = "700 {size}px system-ui, sans-serif"
  @pen.text_align = :center
  @pen.text_baseline = :middle
  @pen.fill_style = color
  @pen.fill_text(text, center.x, center.y)
}

pub fn Brush.with_opacity(self, opacity: F64, draw: fn()) {
  earlier = @pen.global_alpha
  @pen.global_alpha = earlier * opacity.clamp(0.0, 1.0)
  draw()
  @pen.global_alpha = earlier
}
