// Which release point each pixel stands for.
import ./desk { Point }
import ./png { Side }

// At a zoom of 1, the poster's shorter side reaches this far each way from its center.
const half_span = 3.0

pub type Zoom = F64 where it > 0.0, "has to be above 0"

pub data View { width: Side, height: Side, center: Point, zoom: Zoom }

pub fn View.pixel_count(self) -> Int { @width * @height }

// The middle of a pixel. Pixels are numbered row by row from the top left, and y grows upward.
pub fn View.release_point(self, pixel: Int) -> Point {
  require 0 <= pixel < @pixel_count()

  // Counting in half pixels from the center keeps opposite pixels exactly opposite.
  right = 2 * (pixel % @width) + 1 - @width
  up = @height - 1 - 2 * (pixel / @width)
  half_pixel = half_span / F64(min(@width, @height))
  Point {
    x: F32(F64(@center.x) + F64(right) * half_pixel / @zoom),
    y: F32(F64(@center.y) + F64(up) * half_pixel / @zoom),
  }
}

// Gives the release points of one pixel after another, with less arithmetic for each.
pub type Scan { view: View, half_pixel: F64, right: Int, up: Int, y: F32 }

// This pixel of this view is next. At the end of a row, the scan hasn't moved down yet.
pub spec fn Scan.is_at(self, view: View, pixel: Int) -> Bool {
  (column, row) = ((@right + view.width - 1) / 2, (view.height - 1 - @up) / 2)
  identical(@view, view)
    and identical(@half_pixel, half_span / F64(min(view.width, view.height)))
    and 0 <= column <= view.width
    and @right == 2 * column + 1 - view.width
    and 0 <= row
    and @up == view.height - 1 - 2 * row
    and pixel == row * view.width + column
    and identical(@y, @shifted(view.center.y, @up))
}

pub fn View.scan_from(self, pixel: Int) -> Scan {
  require 0 <= pixel < @pixel_count()
  claim result.is_at(self, pixel)

  Scan {
    view: self,
    half_pixel: half_span / F64(min(@width, @height)),
    right: 2 * (pixel % @width) + 1 - @width,
    up: @height - 1 - 2 * (pixel / @width),
    y: @release_point(pixel).y,
  }
}

pub inline fn Scan.next(edit self) -> Point {
  claim every pixel in 0..@view.pixel_count() {
    if (old self).is_at(@view, pixel) {
      identical(result, @view.release_point(pixel)) and @is_at(@view, pixel + 1)
    }
  }

  if @right > @view.width {
    (@right, @up) = (1 - @view.width, @up - 2)
    @y = @shifted(@view.center.y, @up)
  }

  x = @shifted(@view.center.x, @right)
  @right += 2
  Point { x, y: @y }
}

fn Scan.shifted(self, center: F32, half_pixels: Int) -> F32 {
  F32(F64(center) + F64(half_pixels) * @half_pixel / @view.zoom)
}
