// The colors of the drawings. A part is drawn in inks, and a paint job says what color each one is.

// The inks from `coat` to `ray` come from the paint job, and `clear` is no color at all. The
// outline's color is also in style.css, which turns it black on a sheet to color in.
pub table Ink | color: Literal {
  clear       | "none"
  outline     | "#33272a"
  coat        | "none"
  shade       | "none"
  trim        | "none"
  sky         | "none"
  ray         | "none"
  metal       | "#cdd3d6"
  steel       | "#8d989f"
  rubber      | "#5a5257"
  cream       | "#fff3d6"
  white       | "#ffffff"
  glass       | "#cdeef2"
  water       | "#58b4e6"
  yellow      | "#ffd04d"
  orange      | "#f5923e"
  red         | "#e5533f"
  pink        | "#f8a5ae"
  green       | "#6fba5b"
  violet      | "#a384d6"
  wood        | "#c98c52"
  straw       | "#efcb84"
}

// `sky` and `ray` are the backdrop of the portrait.
pub table Paint | label: Str | coat: Literal | shade: Literal | trim: Literal | sky: Literal
    | ray: Literal {
  mint     | "Mint"        | "#6fcbb8" | "#45a896" | "#f47f5f" | "#ffe29a" | "#ffecb9"
  tomato   | "Tomato"      | "#f0705a" | "#cf4f3e" | "#ffd97a" | "#bfe6df" | "#d5f0ea"
  custard  | "Custard"     | "#ffd45e" | "#eaae36" | "#4fa9d6" | "#c9e4f7" | "#dfeffb"
  bluebell | "Bluebell"    | "#7dbcf0" | "#5597d6" | "#ffc94d" | "#ffd9c2" | "#ffe8d9"
  candy    | "Candy"       | "#f9a8c4" | "#e580a5" | "#6fcbb8" | "#e0f2c4" | "#edf8db"
  plum     | "Plum"        | "#ab90dd" | "#8a6cc4" | "#b9e06b" | "#ffe3a8" | "#ffeec9"
  blank    | "Color it in" | "#ffffff" | "#ffffff" | "#ffffff" | "#ffffff" | "#ffffff"
}

pub fn Paint.color(self, ink: Ink) -> Literal {
  match ink {
    :clear | :outline => ink.color
    :coat => @coat
    :shade => @shade
    :trim => @trim
    :sky => @sky
    :ray => @ray
    else => if self == :blank { Ink.white.color } else { ink.color }
  }
}
