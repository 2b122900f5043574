// Small helpers for drawing on a canvas.
import browser
import math { tau }
import ../rules/flat { Point2 }
import ./pencils { Pencil, SeamLine }

pub type Pen = CanvasRenderingContext2D

// Clears the canvas, and gives it a pixel for each of the screen's. The pen works in CSS pixels.
pub fn fresh_pen(canvas: HTMLCanvasElement, size: Point2) -> Pen? {
  ratio = window.device_pixel_ratio
  (width, height) =
    ((size.x * ratio).to_int_clamped(1, 8192), (size.y * ratio).to_int_clamped(1, 8192))
  if canvas.width != width { canvas.width = width }
  if canvas.height != height { canvas.height = height }

  pen = try canvas.get_context("2d")
  pen.set_transform(F64(width) / size.x, 0, 0, F64(height) / size.y, 0, 0)
  pen.clear_rect(0, 0, size.x, size.y)
  pen.line_join = :round
  pen.line_cap = :round
  pen
}

pub fn add_polygon(pen: Pen, points: [Point2]) {
  for i, point in points {
    if i == 0 { pen.move_to(point.x, point.y) } else { pen.line_to(point.x, point.y) }
  }

  pen.close_path()
}

pub fn fill_polygon(pen: Pen, points: [Point2], color: Str) {
  pen.begin_path()
  add_polygon(pen, points)
  pen.fill_style = color
  pen.fill()
}

pub fn stroke_line(pen: Pen, from: Point2, to: Point2, pencil: Pencil) {
  pen.begin_path()
  pen.move_to(from.x, from.y)
  pen.line_to(to.x, to.y)
  stroke_path(pen, pencil)
}

pub fn stroke_seam(pen: Pen, line: SeamLine) {
  if line.rim is some(rim) { stroke_line(pen, line.from, line.to, rim) }
  stroke_line(pen, line.from, line.to, line.pencil)
}

pub fn stroke_polygon(pen: Pen, points: [Point2], pencil: Pencil) {
  pen.begin_path()
  add_polygon(pen, points)
  stroke_path(pen, pencil)
}

pub fn stroke_circle(pen: Pen, center: Point2, radius: F64, pencil: Pencil) {
  pen.begin_path()
  pen.arc(center.x, center.y, radius, 0, tau)
  stroke_path(pen, pencil)
}

fn stroke_path(pen: Pen, pencil: Pencil) {
  pen.stroke_style = pencil.color
  pen.line_width = pencil.width
  if pencil.dashes is some(dashes) { pen.set_line_dash([dashes.length, dashes.gap]) }
  pen.stroke()
  if pencil.dashes is not none { pen.set_line_dash(List<F64>()) }
}

pub fn fill_dot(pen: Pen, center: Point2, radius: F64, color: Str) {
  pen.begin_path()
  pen.arc(center.x, center.y, radius, 0, tau)
  pen.fill_style = color
  pen.fill()
}
