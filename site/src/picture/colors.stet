// The colors of each kind of skin, and how the light falls on them.
import colors
import ../dragons/clay { Patch }
import ../dragons/clutch { Dragon }
import ./facets { Layer }

// The hue is in degrees, and the others are percentages.
pub data Color { hue: F64, saturation: F64, lightness: F64 }

pub fn Color.css(self) -> Text {
  "hsl({@hue.to_fixed(0)} {@saturation.to_fixed(0)}% {@lightness.to_fixed(1)}%)"
}

const digits: List<Literal> = [
  "0", "1", "2", "3", "4", "5", "6", "7", "8", "9", "a", "b", "c", "d", "e", "f",
]

// The six digits of #rrggbb. A fill can't hold other text, and Stet's own colors add two for
// opacity.
pub fn Color.hex_digits(self) -> List<Literal> {
  rgb = colors.parse(@css()) else panic("that's a CSS color")
  [rgb.red(), rgb.green(), rgb.blue()].flat_map(byte => [digits[byte / 16], digits[byte % 16]])
}

pub fn Color.lighter(self, points: F64) -> Color {
  Color { ..self, lightness: @lightness + points }
}

// The old skin's color as it's printed.
pub fn paper_color(dragon: Dragon, patch: Patch) -> Color {
  Color { ..color_of(dragon, :outside, patch).lighter(20.0), saturation: 48.0 }
}

pub fn color_of(dragon: Dragon, layer: Layer, patch: Patch) -> Color {
  (dull, bright) = (dragon.old_hue, dragon.new_hue)
  (hue, saturation, lightness) = match (layer, patch) {
    (:lining, _) => (dull, 14.0, 70.0)
    (:outside, :horn) => (44.0, 30.0, 68.0)
    (:outside, :belly) => (52.0, 28.0, 56.0)
    (:outside, :wing) => (dull - 22.0, 27.0, 47.0)
    (:outside, _) => (dull, 27.0, 43.0)
    (:fresh, :horn) => (bright, 60.0, 78.0)
    (:fresh, :belly) => (bright - 12.0, 66.0, dragon.new_lightness + 14.0)
    (:fresh, :wing) => (bright + 22.0, 76.0, dragon.new_lightness + 5.0)
    (:fresh, _) => (bright, 72.0, dragon.new_lightness)
  }

  Color { hue, saturation, lightness }
}
