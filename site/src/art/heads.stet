// Drawings of the heads and the hats. Each stands on the origin.
import ./shapes {
  Drawing, Shape, blob, circle, dot, gleam, line, oval, pair, placed, rect, ring, tube,
}

fn neck() -> Drawing { [rect(-15, -14, 30, 14, 3, :metal)] }

fn eye(x: Int, y: Int, radius: Int) -> Drawing {
  [
    circle(x, y, radius, :white),
    dot(x, y + 1, radius: radius * 6 / 11).moving(:blink),
    circle(x + radius / 5, y - radius / 5, max(2, radius / 5), :white).flat(),
  ]
}

fn eyes(x: Int, y: Int, radius: Int) -> Drawing { eye(-x, y, radius) + eye(x, y, radius) }

fn cheeks(x: Int, y: Int) -> Drawing { pair([oval(x, y, 8, 5, :pink).flat()]) }

fn grin(y: Int) -> Drawing {
  [blob("M-14 {y}h28a14 14 0 0 1-28 0z", :outline), oval(0, y + 9, 7, 4, :pink).flat()]
}

pub fn box_head() -> Drawing {
  neck()
    + pair([rect(48, -66, 14, 28, 5, :trim)])
    + [rect(-53, -96, 106, 86, 16, :coat), rect(-43, -85, 86, 64, 11, :cream)]
    + eyes(20, -62, 13)
    + cheeks(32, -40)
    + grin(-42)
}

pub fn dome_head() -> Drawing {
  neck()
    + [blob("M-54-18C-56-72-34-98 0-98C34-98 56-72 54-18Z", :coat), gleam("M-36-70q6-14 18-18")]
    + [rect(-58, -20, 116, 12, 6, :trim)]
    + eyes(19, -57, 14)
    + cheeks(38, -37)
    + [line("M-12-36q12 12 24 0")]
}

pub fn cat_head() -> Drawing {
  neck()
    + pair([blob("M56-64L60-101L26-90Z", :coat), blob("M51-78L53-92L40-88Z", :pink).flat()])
    + [rect(-58, -95, 116, 86, 38, :coat), oval(0, -33, 26, 17, :cream).thin()]
    + [line("M-10-90v9M0-91v13M10-90v9", ink: :shade, weight: 4)]
    + eyes(25, -59, 13)
    + pair([line("M34-38l28-5M34-31l27 4", weight: 2), line("M0-38v4q6 10 13 1", weight: 2)])
    + [blob("M-6-44H6L0-37Z", :pink).thin()]
}

pub fn television() -> Drawing {
  neck()
    + [
      rect(-64, -102, 128, 92, 14, :wood), rect(-55, -92, 88, 72, 20, :glass),
      gleam("M-46-72q1-10 10-12"),
    ]
    + [oval(-27, -62, 5, 9, :outline).moving(:blink), oval(5, -62, 5, 9, :outline).moving(:blink)]
    + placed(cheeks(28, -45) + grin(-45), -11, 0)
    + [
      circle(48, -80, 7, :trim),
      circle(48, -59, 7, :coat),
      line("M42-42h12M42-35h12M42-28h12", weight: 2),
    ]
}

pub fn bookworm() -> Drawing {
  neck()
    + pair([circle(51, -54, 9, :trim)])
    + [rect(-50, -106, 100, 96, 40, :coat)]
    + pair([circle(23, -60, 21, :yellow), line("M12-88q10-7 20-1")])
    + eyes(23, -60, 16)
    + cheeks(30, -31)
    + [line("M-10-29q10 10 20 0")]
}

pub fn spyglass() -> Drawing {
  neck()
    + pair([rect(44, -70, 14, 22, 4, :metal)])
    + [circle(0, -58, 50, :coat), circle(0, -68, 31, :trim)]
    + ring([dot(0, 27, radius: 1)], 0, -68, 12)
    + eye(0, -68, 23)
    + cheeks(31, -34)
    + [line("M-13-28q13 12 26 0")]
}

pub fn radio() -> Drawing {
  neck()
    + [
      blob("M-62-10V-56Q-62-98 0-98Q62-98 62-56V-10Z", :coat),
      rect(-22, -88, 44, 11, 5, :yellow).thin(),
    ]
    + [line("M6-88v11", ink: :red)]
    + pair([circle(27, -57, 18, :trim)])
    + eyes(27, -57, 12)
    + [
      blob("M-30-34H30Q28-16 0-16Q-28-16-30-34Z", :cream),
      line("M-15-34v15M0-34v18M15-34v15", weight: 2),
    ]
    + pair([circle(47, -25, 6, :metal).thin()])
}

pub fn antenna() -> Drawing {
  [
    line("M0-6v-8l-7-4 14-6-14-6 7-4v-4"),
    blob("M-14 0a14 10 0 0 1 28 0z", :metal),
    circle(0, -45, 10, :red),
    gleam("M-4-48l1-1"),
  ]
}

pub fn bow() -> Drawing {
  pair([
    blob("M0-16L26-42Q40-40 36-20Q38-2 28 0Z", :pink),
    circle(24, -27, 3, :white).flat(),
    circle(25, -11, 3, :white).flat(),
  ]) + [rect(-9, -26, 18, 26, 7, :red)]
}

pub fn party_hat() -> Drawing {
  [
    blob("M-24-4L0-58L24-4Z", :violet),
    line("M-13-24l28 6M-7-39l15 4", ink: :yellow, weight: 5),
    rect(-26, -8, 52, 8, 4, :white),
    circle(0, -61, 8, :yellow),
  ]
}

pub fn bowler() -> Drawing {
  [
    blob("M-27-6V-20a27 25 0 0 1 54 0V-6Z", :rubber),
    rect(-27, -19, 54, 11, 0, :trim),
    rect(-42, -8, 84, 8, 4, :rubber),
  ]
    + [line("M18-18Q28-28 27-44", ink: :green)]
    + ring([oval(0, -8, 4, 6, :white).thin()], 27, -48, 6)
    + [circle(27, -48, 4, :yellow).thin()]
}

pub fn raindrop(x: Int, y: Int) -> Drawing {
  [blob("M{x} {y}q9 12 0 13q-9-1 0-13z", :water).thin().moving(:drift)]
}

pub fn rain_cloud() -> Drawing {
  [line("M0-4V-44"), blob("M-12 0a12 9 0 0 1 24 0z", :metal)]
    + [blob("M-34-40a16 16 0 0 1-2-32a22 20 0 0 1 38-6a19 18 0 0 1 32 7a15 15 0 0 1 0 31z", :white)]
    + [dot(-11, -59, radius: 3), dot(11, -59, radius: 3), line("M-5-52q5 5 10 0", weight: 2)]
    + raindrop(-36, -32)
    + raindrop(-19, -26)
    + raindrop(20, -33)
    + raindrop(37, -25)
}

pub fn propeller() -> Drawing {
  [
    line("M0-24V-42", weight: 4),
    blob("M-28 0a28 26 0 0 1 56 0z", :red),
    blob("M-11 0Q-11-22 0-26Q11-22 11 0z", :yellow),
    blob("M0-42Q-46-60-46-42Q-46-28 0-42Q46-60 46-42Q46-28 0-42Z", :water).moving(:whirl),
    circle(0, -43, 6, :yellow),
  ]
}

// A full basket, 84 wide and 70 high, that stands on the origin.
pub fn basket() -> Drawing {
  [
    circle(-21, -43, 16, :water),
    blob("M2-40V-68H28V-40Z", :white),
    line("M4-61H26M4-53H26", ink: :red, weight: 4),
    circle(-2, -42, 13, :pink),
    blob("M-39-36H39L30 0H-30Z", :straw),
    line("M-35-22H35M-33-11H33M-18-34l3 34M0-34V0M18-34l-3 34", weight: 2),
    rect(-42, -41, 84, 9, 4, :wood),
  ]
}

pub fn note(x: Int, y: Int) -> Drawing {
  [Shape { path: "M{x} {y}a4 3 0 1 1 0-1v-14l7 3", fill: :outline, weight: 2, motion: :drift }]
}

pub fn gramophone() -> Drawing {
  horn = [
    blob("M0-4Q24-6 40-27V27Q24 6 0 4Z", :yellow),
    oval(40, 0, 10, 27, :orange),
    oval(39, 0, 3, 8, :outline),
  ]
  tube("M-18-16Q-34-38-14-46", :yellow, 6)
    + placed(horn, -16, -45, degrees: -22)
    + [
      rect(-22, -25, 44, 6, 3, :outline),
      rect(-28, -19, 56, 19, 4, :wood),
      circle(0, -9, 4, :yellow).thin(),
    ]
    + note(-32, -68)
}
