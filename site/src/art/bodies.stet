// Drawings of the bodies. Each stands on the origin, and leaves room at its edges for its sockets.
import ./shapes { Drawing, blob, circle, dot, gleam, line, pair, rect, ring, star }

fn heart(x: Int, y: Int) -> Drawing {
  [blob("M{x} {y + 14}c-26-16-14-34 0-20c14-14 26 4 0 20z", :red)]
}

fn dial(x: Int, y: Int) -> Drawing {
  [
    circle(x, y, 17, :metal),
    circle(x, y, 12, :white).thin(),
    line("M{x} {y}l7-7", ink: :red),
    dot(x, y, 3),
  ]
}

pub fn can() -> Drawing {
  [
    rect(-57, -118, 114, 114, 4, :coat),
    rect(38, -112, 17, 102, 0, :shade).flat(),
    rect(-57, -90, 114, 58, 0, :cream),
    line("M-55-83H55M-55-39H55", ink: :trim, weight: 4),
    gleam("M-45-104h16"),
    rect(-60, -122, 120, 11, 5, :metal),
    rect(-60, -11, 120, 11, 5, :metal),
  ]
    + heart(0, -60)
    + pair([circle(36, -61, 5, :yellow).thin()])
}

pub fn egg() -> Drawing {
  shell = "M0-130C42-130 63-100 63-62C63-22 40 0 0 0C-40 0-63-22-63-62C-63-100-42-130 0-130Z"
  [
    blob(shell, :coat),
    blob(
      "M-61-44l16-12 15 14 15-14 15 14 15-14 15 14 15-14 16 12C55-16 34 0 0 0C-34 0-55-16-61-44Z",
      :cream,
    ),
    gleam("M-46-88q5-18 20-26"),
    circle(-20, -22, 5, :red).thin(),
    circle(0, -20, 5, :yellow).thin(),
    circle(20, -22, 5, :water).thin(),
  ] + dial(0, -88)
}

pub fn overalls() -> Drawing {
  [
    rect(-64, -116, 128, 116, 22, :cream),
    line("M-60-98H60M-62-80H62M-62-62H62", ink: :trim, weight: 6),
  ]
    + pair([rect(20, -116, 15, 40, 2, :shade)])
    + [
      blob(
        "M-38-84H38V-62Q40-46 64-46V-22A22 22 0 0 1 42 0H-42A22 22 0 0 1-64-22V-46Q-40-46-38-62Z",
        :coat,
      ),
      line("M6-52l6-14", weight: 5),
      blob("M-19-54H19V-36Q19-22 0-22Q-19-22-19-36Z", :shade),
      star(0, -39, :yellow),
    ]
    + pair([circle(27, -74, 5, :yellow).thin()])
}

pub fn barrel() -> Drawing {
  [
    blob("M-54-142H54Q80-71 54 0H-54Q-80-71-54-142Z", :coat),
    line("M-28-139Q-42-71-28-3M0-139V-3M28-139Q42-71 28-3", ink: :shade),
    rect(-65, -125, 130, 12, 4, :metal),
    rect(-65, -29, 130, 12, 4, :metal),
    circle(0, -71, 28, :cream),
  ]
    + heart(0, -70)
    + pair([dot(20, -119), dot(50, -119), dot(20, -23), dot(50, -23)])
}

pub fn washer() -> Drawing {
  [
    rect(-66, -140, 132, 140, 14, :coat),
    rect(-54, -129, 108, 22, 6, :cream),
    circle(-39, -118, 5, :red).thin(),
    circle(-23, -118, 5, :yellow).thin(),
    line("M0-121h42M0-114h42", weight: 2),
    circle(0, -55, 42, :metal),
    circle(0, -55, 31, :glass),
    blob("M-31-55q10-9 21 0t20 0t21 0a31 31 0 0 1-62 0z", :water),
    blob("M-12-40q10-12 20-2l7-5v12l-7-4q-10 9-20-1z", :orange).thin().moving(:drift),
    gleam("M-20-68q4-8 12-10"),
  ] + ring([dot(0, 36)], 0, -55, 8)
}

pub fn boiler() -> Drawing {
  [
    rect(-68, -170, 136, 170, 32, :coat),
    line("M52-140V-32", ink: :shade, weight: 12),
    rect(-68, -100, 136, 11, 0, :trim),
    gleam("M-55-134q1-16 13-22"),
    blob("M-34-18V-48A34 30 0 0 1 34-48V-18Z", :rubber),
    blob("M-20-20q-8-16 4-28q2 10 7 8q-2-16 10-26q0 16 9 22q4-2 5-8q14 16 5 32z", :orange).thin(),
    blob("M-8-20q-2-12 8-20q10 8 8 20z", :yellow).flat(),
    rect(-40, -22, 80, 9, 4, :metal),
  ]
    + dial(-22, -130)
    + dial(22, -130)
    + pair([dot(52, -76), dot(52, -56), dot(52, -36)])
}

pub fn dresser() -> Drawing {
  [
    rect(-69, -162, 138, 158, 4, :coat), rect(-73, -168, 146, 11, 5, :trim),
    rect(-73, -11, 146, 11, 5, :trim),
  ]
    + pair([rect(5, -147, 52, 36, 5, :cream), circle(31, -129, 5, :red).thin()])
    + [rect(-57, -102, 114, 36, 5, :shade), rect(-57, -57, 114, 36, 5, :cream)]
    + pair([circle(32, -84, 5, :yellow).thin(), circle(32, -39, 5, :red).thin()])
    + [
      blob("M-10-102H6V-78Q6-70-4-66L-14-62Q-22-62-20-71L-10-77Z", :white).thin(),
      line("M-8-95H4M-8-88H4", ink: :red),
    ]
}
