// The fabrics that a blanket can be made of.
import colors { Color }
import json { Json }

// The numbers are a color's hue in degrees, and its saturation and lightness in percent.
pub table Fabric | label: Str | hue: Int | saturation: Int | lightness: Int {
  midnight       | "Midnight" | 236      | 38              | 46
  teal           | "Teal"     | 184      | 42              | 39
  tomato         | "Tomato"   | 8        | 66              | 57
  mustard        | "Mustard"  | 42       | 76              | 55
  moss           | "Moss"     | 96       | 30              | 46
  plum           | "Plum"     | 304      | 27              | 45
  rose           | "Rose"     | 344      | 62              | 71
  sky            | "Sky"      | 205      | 58              | 63
  pumpkin        | "Pumpkin"  | 24       | 80              | 56
  mint           | "Mint"     | 156      | 36              | 60
  lilac          | "Lilac"    | 264      | 44              | 69
  flannel        | "Flannel"  | 216      | 12              | 50
}

pub Fabric is Json

// The fabric's color, made lighter or darker, and turned a little round the color wheel.
pub fn Fabric.color(self, lighter: Int = 0, turn: Int = 0) -> Text {
  "hsl({@hue + turn} {@saturation}% {@lightness + lighter}%)"
}

// A style takes only a Color, and not text. These are worked out as the page is built.
const style_colors: List<Color> =
  Fabric.all.map(fabric => colors.parse(fabric.color()) else panic("that isn't a color"))

pub fn Fabric.style_color(self) -> Color { style_colors[Int(self)] }

test "a fabric is the same color in a style as on the canvas" {
  expect Fabric.teal.color() == "hsl(184 42% 39%)" and "{Fabric.teal.style_color()}" == "#3a888d"
}
