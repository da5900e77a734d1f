// Which release point each pixel stands for. `View.release_point` is the definition, and a `Scan`
// is a faster way to the same points, which is proved against it.
import ./desk { Point }
import ./png { Side }

// At a zoom of 1, the poster's shorter side reaches this far each way from its center.
const half_span = 3.0

pub type Zoom = F64 where it > 0.0, "has to be above 0"

pub data View { width: Side, height: Side, center: Point, zoom: Zoom }

pub fn View.pixel_count(self) -> Int { @width * @height }

pub fn View.shorter_side(self) -> Side { min(@width, @height) }

// The middle of a pixel. Pixels are numbered row by row from the top left, and y grows upward.
pub fn View.release_point(self, pixel: Int) -> Point {
  require 0 <= pixel < @pixel_count()

  // Counting in half pixels from the center keeps opposite pixels exactly opposite.
  right = 2 * (pixel % @width) + 1 - @width
  up = @height - 1 - 2 * (pixel / @width)
  Point { x: @coordinate(@center.x, right), y: @coordinate(@center.y, up) }
}

// The x or the y of a release point that's this many half pixels from the center's.
pub fn View.coordinate(self, center: F32, half_pixels: Int) -> F32 {
  F32(F64(center) + F64(half_pixels) * @half_pixel() / @zoom)
}

// How far half a pixel is on the desk, at a zoom of 1.
pub fn View.half_pixel(self) -> F64 { half_span / F64(@shorter_side()) }

// Gives the release points of one pixel after another, with less arithmetic for each.
pub type Scan { view: View, half_pixel: F64, right: Int, up: Int, y: F32 }

// This pixel of this view is next. At the end of a row, the scan hasn't moved down yet.
pub spec fn Scan.is_at(self, view: View, pixel: Int) -> Bool {
  (column, row) = ((@right + view.width - 1) / 2, (view.height - 1 - @up) / 2)
  identical(@view, view)
    and identical(@half_pixel, half_span / F64(min(view.width, view.height)))
    and 0 <= column <= view.width
    and @right == 2 * column + 1 - view.width
    and 0 <= row
    and @up == view.height - 1 - 2 * row
    and pixel == row * view.width + column
    and identical(@y, @quick_coordinate(view.center.y, @up))
}

pub fn View.scan_from(self, pixel: Int) -> Scan {
  require 0 <= pixel < @pixel_count()
  claim result.is_at(self, pixel)

  Scan {
    view: self,
    half_pixel: half_span / F64(min(@width, @height)),
    right: 2 * (pixel % @width) + 1 - @width,
    up: @height - 1 - 2 * (pixel / @width),
    y: @release_point(pixel).y,
  }
}

pub inline fn Scan.next(edit self) -> Point {
  claim every pixel in 0..@view.pixel_count() {
    if (old self).is_at(@view, pixel) {
      identical(result, @view.release_point(pixel)) and @is_at(@view, pixel + 1)
    }
  }

  if @right > @view.width {
    (@right, @up) = (1 - @view.width, @up - 2)
    @y = @quick_coordinate(@view.center.y, @up)
  }

  x = @quick_coordinate(@view.center.x, @right)
  @right += 2
  Point { x, y: @y }
}

// This has to match `View.coordinate` to the last bit. It saves the division in `View.half_pixel`.
fn Scan.quick_coordinate(self, center: F32, half_pixels: Int) -> F32 {
  F32(F64(center) + F64(half_pixels) * @half_pixel / @view.zoom)
}
