// Which release point each pixel stands for, and where points and lines of the desk are shown.
import ./desk { Point }
import ./marks { Place }
import ./png { Side }

// At a zoom of 1, the poster's shorter side reaches this far each way from its center.
const half_span = 3.0

pub type Zoom = F64 where it > 0.0, "has to be above 0"

pub data View { width: Side, height: Side, center: Point, zoom: Zoom }

pub fn View.pixel_count(self) -> Int { @width * @height }

pub fn View.shorter_side(self) -> Side { min(@width, @height) }

// The middle of a pixel. Pixels are numbered row by row from the top left, and y grows upward.
pub fn View.release_point(self, pixel: Int) -> Point {
  require 0 <= pixel < @pixel_count()

  // Counting in half pixels from the center keeps opposite pixels exactly opposite.
  right = 2 * (pixel % @width) + 1 - @width
  up = @height - 1 - 2 * (pixel / @width)
  Point { x: @shifted(@center.x, right), y: @shifted(@center.y, up) }
}

fn View.shifted(self, center: F32, half_pixels: Int) -> F32 {
  half_pixel = half_span / F64(min(@width, @height))
  F32(F64(center) + F64(half_pixels) * half_pixel / @zoom)
}

// Whether neighboring pixels are so close that their release points round to the same floats.
pub fn View.is_too_deep(self) -> Bool {
  claim result or @has_distinct_points()

  not (@keeps_rising(@center.x, @width) and @keeps_rising(@center.y, @height))
}

// Whether each pixel along a side is beyond the one before, leaving out those that overflow.
fn View.keeps_rising(self, center: F32, side: Side) -> Bool {
  claim if result { @rises_until(center, side, side) }

  var before = -F32.infinity()
  for i in 0..side {
    invariant @rises_until(center, side, i) and not before.is_nan()
    invariant every j in 0..i {
      if @along(center, side, j).is_finite() { @along(center, side, j) <= before }
    }

    here = @along(center, side, i)
    if not here.is_finite() { continue }
    if here <= before { return false }
    before = here
  }

  true
}

// The coordinate of the pixel that's this many from a side's left or bottom end.
fn View.along(self, center: F32, side: Side, i: Int) -> F32 { @shifted(center, 2 * i + 1 - side) }

spec fn View.rises_until(self, center: F32, side: Side, end: Int) -> Bool {
  every i in 0..min(end, side) {
    every j in 0..i {
      (a, b) = (@along(center, side, j), @along(center, side, i))
      if a.is_finite() and b.is_finite() { a < b }
    }
  }
}

// No two pixels have the same release point, unless it has overflowed.
pub spec fn View.has_distinct_points(self) -> Bool {
  every pixel in 0..@pixel_count() {
    point = @release_point(pixel)
    if point.x.is_finite() and point.y.is_finite() {
      every earlier in 0..pixel { @release_point(earlier) != point }
    }
  }
}

// Gives the release points of one pixel after another, with less arithmetic for each.
pub type Scan { view: View, half_pixel: F64, right: Int, up: Int, y: F32 }

// This pixel of this view is next. At the end of a row, the scan hasn't moved down yet.
pub spec fn Scan.is_at(self, view: View, pixel: Int) -> Bool {
  (column, row) = ((@right + view.width - 1) / 2, (view.height - 1 - @up) / 2)
  identical(@view, view)
    and identical(@half_pixel, half_span / F64(min(view.width, view.height)))
    and 0 <= column <= view.width
    and @right == 2 * column + 1 - view.width
    and 0 <= row
    and @up == view.height - 1 - 2 * row
    and pixel == row * view.width + column
    and identical(@y, @shifted(view.center.y, @up))
}

pub fn View.scan_from(self, pixel: Int) -> Scan {
  require 0 <= pixel < @pixel_count()
  claim result.is_at(self, pixel)

  Scan {
    view: self,
    half_pixel: half_span / F64(min(@width, @height)),
    right: 2 * (pixel % @width) + 1 - @width,
    up: @height - 1 - 2 * (pixel / @width),
    y: @release_point(pixel).y,
  }
}

pub inline fn Scan.next(edit self) -> Point {
  claim every pixel in 0..@view.pixel_count() {
    if (old self).is_at(@view, pixel) {
      identical(result, @view.release_point(pixel)) and @is_at(@view, pixel + 1)
    }
  }

  if @right > @view.width {
    (@right, @up) = (1 - @view.width, @up - 2)
    @y = @shifted(@view.center.y, @up)
  }

  x = @shifted(@view.center.x, @right)
  @right += 2
  Point { x, y: @y }
}

fn Scan.shifted(self, center: F32, half_pixels: Int) -> F32 {
  F32(F64(center) + F64(half_pixels) * @half_pixel / @view.zoom)
}

// Where a point is shown, unless that's over `margin` pixels outside the picture.
pub fn View.place_of(self, point: Point, margin: F64) -> Place? {
  (right, up) = offset(point, @center)
  is_near = right.abs() <= @reach(@width, margin) and up.abs() <= @reach(@height, margin)
  if is_near { @place_at(right, up) } else { none }
}

// The ends of a line, which is cut short only where it's over `margin` pixels outside the picture.
// It's cut before it's scaled, since at a deep zoom its ends are too many pixels away for a float.
pub fn View.line_between(self, a: Point, b: Point, margin: F64) -> [Place; 2]? {
  if not [a.x, a.y, b.x, b.y].all(number => number.is_finite()) { return none }
  (across, upward) = (@reach(@width, margin), @reach(@height, margin))
  (dx, dy) = offset(b, a)
  if dx.abs() >= dy.abs() {
    [from, to] = try cut_shallow_line(a, b, @center, across, upward)
    return [@place_at(from.0, from.1), @place_at(to.0, to.1)]
  }

  [from, to] = try cut_shallow_line(flipped(a), flipped(b), flipped(@center), upward, across)
  [@place_at(from.1, from.0), @place_at(to.1, to.0)]
}

// Cuts a line that's no steeper than 45 degrees at the sides of a box, which reaches this far each
// way from `center`. It gives the ends as offsets from there, or none if the line misses the box.
fn cut_shallow_line(
  a: Point,
  b: Point,
  center: Point,
  across: F64,
  upward: F64,
) -> [(F64, F64); 2]? {
  var ends = [offset(a, center), offset(b, center)]
  if misses(ends[0].0, ends[1].0, across) { return none }
  (dx, dy) = offset(b, a)
  for edit end in ends {
    if end.0.abs() <= across { continue }

    // Measuring from a distant end would round the whole box away, so this goes by the center.
    up_at_center = -(cross(a, b) + cross(b, center) + cross(center, a)) / dx
    right = across.copysign(end.0)
    end = (right, up_at_center + right * (dy / dx))
  }

  if misses(ends[0].1, ends[1].1, upward) { none } else { ends }
}

fn misses(a: F64, b: F64, reach: F64) -> Bool { min(a, b) > reach or max(a, b) < -reach }

// The products of F32s are exact in F64.
fn cross(a: Point, b: Point) -> F64 { F64(a.x) * F64(b.y) - F64(a.y) * F64(b.x) }

fn flipped(point: Point) -> Point { Point { x: point.y, y: point.x } }

fn offset(point: Point, from: Point) -> (F64, F64) {
  (F64(point.x) - F64(from.x), F64(point.y) - F64(from.y))
}

// How far it is on the desk from the center to `margin` pixels past the end of this side.
fn View.reach(self, side: Side, margin: F64) -> F64 {
  (F64(side) / 2.0 + margin) * @unzoomed_pixel() / @zoom
}

fn View.place_at(self, right: F64, up: F64) -> Place {
  Place {
    x: F64(@width - 1) / 2.0 + right * @zoom / @unzoomed_pixel(),
    y: F64(@height - 1) / 2.0 - up * @zoom / @unzoomed_pixel(),
  }
}

fn View.unzoomed_pixel(self) -> F64 { 2.0 * half_span / F64(@shorter_side()) }
