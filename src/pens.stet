// The inks and widths of lines, which the picture and the strip share so that they look alike.
import ./marks { Coat }
import ./palette { Hue, black_ink, cream_ink }
import ./traces { Label }
import ./view { View }

// Sizes are in pixels, for a picture whose shorter side is this long. They grow with it.
const usual_side = 512.0
const line_radius = 0.55
const edge_width = 0.5

// This is over half a pixel's diagonal, so a line covers every pixel that it passes through.
const min_line_radius = 0.75
const min_edge_width = 1.0

// `scale` is how many times the usual size the picture is.
pub type Pens { pub readonly scale: F64, is_on_dark: Bool }

// Pens for this size of picture, whose lines have to show over each of these hues.
pub fn Pens.new(view: View, over: [Hue]) -> Pens {
  Pens { scale: F64(view.shorter_side()) / usual_side, is_on_dark: over.any(hue => hue.is_dark()) }
}

// Swing A is black, so over a dark hue it needs an edge to show. Swing B always has one.
pub fn Pens.swing(self, label: Label) -> List<Coat> {
  radius = max(line_radius * @scale, min_line_radius)
  match label {
    :a if @is_on_dark => [@edge(cream_ink, radius), Coat { ink: black_ink, radius }]
    :a => [Coat { ink: black_ink, radius }]
    :b => @outlined(cream_ink, radius)
  }
}

// This ink, edged with black.
pub fn Pens.outlined(self, ink: u8, radius: F64) -> List<Coat> {
  [@edge(black_ink, radius), Coat { ink, radius }]
}

// What goes under a coat of this radius, and shows all round it.
fn Pens.edge(self, ink: u8, radius: F64) -> Coat {
  Coat { ink, radius: radius + max(edge_width * @scale, min_edge_width) }
}
