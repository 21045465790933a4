// The fabrics that a blanket can be made of.
import json { Json }

// The numbers are a color's hue in degrees, and its saturation and lightness in percent.
pub table Fabric | label: Str | hue: Int | saturation: Int | lightness: Int {
  midnight       | "Midnight" | 236      | 38              | 46
  teal           | "Teal"     | 184      | 42              | 39
  tomato         | "Tomato"   | 8        | 66              | 57
  mustard        | "Mustard"  | 42       | 76              | 55
  moss           | "Moss"     | 96       | 30              | 46
  plum           | "Plum"     | 304      | 27              | 45
  rose           | "Rose"     | 344      | 62              | 71
  sky            | "Sky"      | 205      | 58              | 63
  pumpkin        | "Pumpkin"  | 24       | 80              | 56
  mint           | "Mint"     | 156      | 36              | 60
  lilac          | "Lilac"    | 264      | 44              | 69
  flannel        | "Flannel"  | 216      | 12              | 50
}

pub Fabric is Json

// The fabric's color, made lighter or darker, and turned a little round the color wheel.
pub fn Fabric.color(self, lighter: Int = 0, turn: Int = 0) -> Text {
  "hsl({@hue + turn} {@saturation}% {@lightness + lighter}%)"
}
