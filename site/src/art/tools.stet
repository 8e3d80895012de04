// Drawings of the tools. Each one's plug is at the origin, and it points to the right.
import ./heads { basket, note, raindrop }
import ./shapes { Drawing, blob, circle, dot, gleam, line, oval, placed, rect, ring, star, tube }

// The little fist that holds a tool by its handle, at (20, 0).
fn grip() -> Drawing {
  [
    rect(0, -8, 12, 16, 2, :steel),
    rect(7, -12, 25, 24, 10, :white),
    line("M22-4h9M22 4h9", weight: 2),
  ]
}

// Puts a tool that's drawn upright into the fist, tilted outward.
fn held(tool: Drawing, degrees: Int) -> Drawing { placed(tool, 20, 0, degrees: degrees) + grip() }

fn bubble(x: Int, y: Int, radius: Int) -> Drawing {
  [circle(x, y, radius, :glass).thin().moving(:drift)]
}

pub fn glove() -> Drawing {
  hand = tube("M22 0L24-24", :white, 9)
    + tube("M28-6L54-16", :white, 9)
    + tube("M28 0L59 0", :white, 9)
    + tube("M28 6L53 16", :white, 9)
    + [circle(27, 0, 16, :white).flat(), line("M12-9Q14-14 17-15M12 9Q22 21 36 17")]
  placed(hand, 2, 0, degrees: -18) + [rect(0, -13, 15, 26, 6, :white)]
}

pub fn pincer() -> Drawing {
  tube("M18 0Q20-26 42-21Q52-18 54-9M18 0Q20 26 42 21Q52 18 54 9", :metal, 8)
    + [rect(0, -8, 14, 16, 2, :steel), circle(19, 0, 11, :coat), dot(19, 0, radius: 3)]
}

pub fn magnet() -> Drawing {
  [
    rect(0, -8, 16, 16, 2, :steel),
    blob("M54-30H40a30 30 0 0 0 0 60H54V12H40a12 12 0 0 1 0-24H54Z", :red),
    rect(54, -30, 14, 18, 1, :metal),
    rect(54, 12, 14, 18, 1, :metal),
    gleam("M21-11q5-10 15-12"),
    line("M75-26l7-4M75-18h8M75 26l7 4M75 18h8", weight: 2),
  ]
}

pub fn watering_can() -> Drawing {
  can = tube("M14-14Q-4-14-2 2Q-2 16 14 16", :green, 4)
    + tube("M52 18L74-12", :green, 7)
    + placed([blob("M-5 0L-12-11H12L5 0Z", :yellow)], 73, -11, degrees: 38)
    + [blob("M14-24H52L57 30H9Z", :green), oval(33, -24, 19, 5, :water)]
    + ring([circle(0, -7, 5, :white).flat()], 33, 6, 5)
    + [circle(33, 6, 4, :yellow).flat()]
  placed(can, 21, -6, degrees: 14) + grip() + raindrop(105, 6) + raindrop(96, 22)
}

pub fn mister() -> Drawing {
  [
    blob("M36-18H50Q50-6 60 2Q66 8 64 36Q64 44 56 44H30Q22 44 22 36Q20 8 26 2Q36-6 36-18Z", :glass),
    blob("M22 18H64V36Q64 44 56 44H30Q22 44 22 36Z", :water),
    line("M56-26q0 10 6 14", weight: 4),
    blob("M28-40H68V-27H52V-16H34V-26Q26-28 28-40Z", :green),
  ]
    + bubble(79, -34, 3)
    + bubble(90, -41, 3)
    + bubble(91, -27, 3)
    + grip()
}

pub fn frying_pan() -> Drawing {
  pancake = [
    oval(0, 0, 26, 10, :wood),
    oval(0, -3, 24, 8, :straw).thin(),
    rect(-6, -10, 12, 8, 2, :yellow).thin(),
  ]
  tube("M20 0L48 6", :wood, 6)
    + [blob("M44 2H107Q104 24 90 24H61Q47 24 44 2Z", :rubber), gleam("M58 10q2 6 8 7")]
    + [line("M62-6l-2-7M76-6v-8M90-5l2-6", weight: 2)]
    + placed(pancake, 74, -33, degrees: -14)
    + grip()
}

pub fn whisk() -> Drawing {
  wires = [
    blob("M0-28C-34-60-16-78 0-78C16-78 34-60 0-28Z", :white),
    line("M0-28C-16-60-8-78 0-78C8-78 16-60 0-28V-78", weight: 2),
    blob("M-15-70Q0-86 15-70Q10-62 6-67Q2-56-3-66Q-10-60-15-70Z", :straw).thin(),
    rect(-6, -32, 12, 44, 5, :red),
  ]

  held(wires, 72)
}

pub fn dish_brush() -> Drawing {
  [circle(62, 12, 29, :white), circle(62, 12, 19, :glass).thin()]
    + held(
      [
        rect(-4, -44, 8, 56, 4, :trim),
        rect(5, -56, 15, 28, 2, :yellow),
        line("M9-47h11M9-38h11", weight: 2),
        rect(-6, -58, 12, 32, 5, :trim),
      ],
      62,
    )
    + bubble(84, -30, 7)
    + bubble(46, -37, 5)
}

pub fn sponge() -> Drawing {
  pad = [
    rect(-30, -20, 60, 42, 9, :yellow),
    rect(-30, -22, 60, 13, 5, :green),
    circle(-8, 8, 4, :orange).flat(),
    circle(10, 1, 3, :orange).flat(),
    circle(17, 12, 4, :orange).flat(),
  ]
  placed(pad, 54, 10, degrees: -12)
    + bubble(50, -29, 9)
    + bubble(70, -35, 6)
    + bubble(84, -24, 5)
    + grip()
}

pub fn broom() -> Drawing {
  sweeper = [
    rect(-4, -46, 8, 70, 4, :wood),
    blob("M-10 20H10L22 54Q0 60-22 54Z", :straw),
    line("M-5 36l-4 20M5 36l4 20", weight: 2),
    rect(-13, 20, 26, 9, 3, :red),
  ]

  placed(sweeper, 26, -4, degrees: -32) + grip() + [star(68, -20, :yellow).moving(:drift)]
}

pub fn vacuum() -> Drawing {
  tube("M58-6C84-34 92-8 86 22", :metal, 10) + [
    rect(0, -8, 14, 16, 2, :steel),
    rect(9, -24, 56, 46, 20, :violet),
    circle(37, -1, 12, :cream),
    line("M31-1a6 6 0 1 1 6 6", weight: 2),
    blob("M78 20H94L110 38H62Z", :trim),
    gleam("M19-10q2-5 7-7"),
  ]
}

pub fn duster() -> Drawing {
  feather = [blob("M0 0Q-16-26 0-44Q16-26 0 0Z", :pink), line("M0-4V-28", weight: 1)]
  plume = [-56, 56, -28, 28, 0].flat_map(turn => placed(feather, 0, -32, degrees: turn))
  held(plume + [rect(-4, -34, 8, 50, 4, :wood), rect(-7, -38, 14, 10, 3, :violet)], 70)
}

pub fn hamper() -> Drawing { placed(basket(), 56, 38) + grip() }

pub fn ball_flinger() -> Drawing {
  tube("M14 14Q26-12 52-16", :orange, 6)
    + [blob("M46-30a15 15 0 0 0 29 8z", :orange)]
    + [circle(84, -37, 12, :green), line("M76-45q9 7 1 17M92-45q-8 8 0 16", ink: :white, weight: 2)]
    + [line("M58-36l7-3M58-44l7-1", weight: 2)]
    + grip()
}

pub fn bone_rod() -> Drawing {
  bone = "M-12-4a7 7 0 1 0-9 4a7 7 0 1 0 9 4H12a7 7 0 1 0 9-4a7 7 0 1 0-9-4Z"
  tube("M14 14Q30-38 74-44", :wood, 4)
    + [line("M74-44V18", weight: 2)]
    + placed([blob(bone, :cream), line("M0-4V4", ink: :red, weight: 4)], 74, 22, degrees: -14)
    + grip()
}

pub fn magnifier() -> Drawing {
  [rect(24, -5, 20, 10, 2, :wood), circle(63, -8, 28, :yellow), circle(63, -8, 21, :glass)]
    + [
      blob("M60-23H72V-4Q72 1 66 4L57 7Q49 6 52-1L60-6Z", :red).thin(),
      line("M62-18h8", ink: :white),
    ]
    + [gleam("M48-14q2-6 6-8")]
    + grip()
}

pub fn storybook() -> Drawing {
  [
    blob("M22-26H102V32H22Z", :red),
    blob("M62-26Q46-38 28-32V24Q46 18 62 28Z", :white),
    blob("M62-26Q78-38 96-32V24Q78 18 62 28Z", :white),
    line("M69-17l20-4M69-7l20-4M69 3l20-4M69 13l12-3", weight: 2),
    blob("M49-20a13 13 0 1 0 6 22a14 14 0 0 1-6-22z", :yellow).thin(),
  ] + grip()
}

pub fn maraca() -> Drawing {
  shaker = [
    rect(-4, -26, 8, 44, 4, :wood),
    oval(0, -42, 19, 22, :red),
    line("M-16-42l6-5 5 8 5-8 5 8 5-8 6 5", ink: :yellow, weight: 4),
  ]

  held(shaker, 58) + note(82, 22)
}
