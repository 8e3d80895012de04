// Drawings of the bases, wheels, batteries and waists. Each one's plug is at the origin.
import ./shapes { Drawing, blob, circle, dot, gleam, line, pair, rect, ring, star, tube }

pub fn saucer() -> Drawing {
  [blob("M-86 12H86Q86 44 58 44H-58Q-86 44-86 12Z", :coat), rect(-88, 6, 176, 11, 5, :trim)]
    + [-48, -24, 0, 24, 48].map(x => circle(x, 30, 5, :cream).thin())
}

pub fn tea_tray() -> Drawing {
  [rect(-118, 10, 236, 36, 14, :coat)]
    + [-84, -56, -28, 0, 28, 56, 84].map(x => blob("M{x - 14} 16a14 14 0 0 0 28 0z", :cream).thin())
    + [rect(-122, 6, 244, 11, 5, :trim)]
    + pair([circle(106, 32, 5, :yellow).thin()])
}

pub fn wagon() -> Drawing {
  [blob("M-153 12H153L145 50H-145Z", :coat), rect(-157, 6, 314, 11, 5, :trim), star(0, 34, :yellow)]
    + pair([rect(24, 28, 92, 11, 5, :cream).thin(), circle(133, 33, 6, :yellow).thin()])
}

pub fn barge() -> Drawing {
  [
    blob("M-190 12H190Q188 54 158 54H-158Q-188 54-190 12Z", :coat),
    line("M-168 47H168", ink: :shade, weight: 6),
    rect(-193, 6, 386, 11, 5, :trim),
  ]
    + [-150, -100, -50, 0, 50, 100, 150].flat_map(x => {
      [circle(x, 33, 11, :metal).thin(), circle(x, 33, 6, :glass).thin()]
    })
}

// The bracket that holds a wheel whose hub is at `hub`.
fn fork(hub: Int) -> Drawing {
  [blob("M-11 0H11L6 {hub}H-6Z", :metal), circle(0, hub, 7, :trim), dot(0, hub)]
}

pub fn caster() -> Drawing {
  [circle(0, 32, 22, :rubber), circle(0, 32, 13, :cream)] + fork(32)
}

pub fn spoked_wheel() -> Drawing {
  [circle(0, 43, 33, :rubber), circle(0, 43, 26, :cream)]
    + ring([line("M0 0V26", weight: 2)], 0, 43, 12)
    + fork(43)
}

pub fn balloon_tire() -> Drawing {
  ring([rect(-5, -33, 10, 10, 2, :rubber)], 0, 41, 12)
    + [circle(0, 41, 28, :rubber), circle(0, 41, 17, :white), circle(0, 41, 11, :coat).thin()]
    + fork(41)
}

pub fn brush_roller() -> Drawing {
  ring([blob("M-3-12L-7-32H7L3-12Z", :straw).thin(), line("M0-31V-24", weight: 1)], 0, 39, 12)
    + [circle(0, 39, 16, :coat)]
    + fork(39)
}

pub fn track() -> Drawing {
  belt = "M0 22L21 53H-21Z"
  tube(belt, :rubber, 24)
    + [circle(-21, 53, 8, :cream), circle(21, 53, 8, :cream), dot(-21, 53), dot(21, 53)]
    + [circle(0, 54, 5, :metal).thin(), circle(0, 38, 4, :metal).thin()]
    + fork(23)
}

pub fn boot() -> Drawing {
  tube("M0 3L-9 24L-6 50", :metal, 9) + [
    circle(-9, 24, 8, :coat),
    blob("M-24 48H10V62Q33 62 33 84H-26Z", :trim),
    rect(-27, 43, 40, 10, 4, :cream),
    rect(-29, 82, 63, 10, 4, :rubber),
    line("M2 61h8M4 68h8", weight: 2),
  ]
}

pub fn potato() -> Drawing {
  [
    rect(-8, -46, 5, 14, 1, :orange).thin(),
    rect(3, -44, 5, 14, 1, :metal).thin(),
    blob("M0 0Q-17-2-15-20Q-15-38 1-37Q16-36 14-20Q18-2 0 0Z", :wood),
    dot(-5, -22),
    dot(5, -22),
    line("M-4-14q4 4 8 0", weight: 2),
  ]
}

fn bolt(y: Int) -> Drawing { [blob("M3 {y}l-9 13h6l-3 10 9-14h-6z", :yellow).thin()] }

pub fn tin_cell() -> Drawing {
  [
    rect(-6, -48, 12, 8, 2, :metal), rect(-14, -42, 28, 42, 5, :red),
    rect(-14, -42, 28, 11, 4, :cream),
  ] + bolt(-27)
}

pub fn lightning_jar() -> Drawing {
  [rect(-15, -44, 30, 44, 9, :violet), rect(-12, -52, 24, 9, 3, :metal), gleam("M-9-33v6")]
    + bolt(-33)
}

pub fn swivel() -> Drawing {
  [
    rect(-9, -52, 18, 48, 2, :metal),
    line("M-9-38l18-4M-9-30l18-4M-9-22l18-4", weight: 2),
    blob("M-28 0Q-26-16 0-16Q26-16 28 0Z", :steel),
    rect(-32, -58, 64, 12, 6, :trim),
  ]
}

pub fn spring() -> Drawing {
  [-14, -27, -40, -53].flat_map(
    y => tube("M-22 {y}L22 {y - 6}", :metal, 5) + tube("M22 {y - 6}L-22 {y - 13}", :steel, 4)
  ) + [rect(-30, -10, 60, 10, 4, :trim), rect(-30, -74, 60, 10, 4, :trim)]
}

pub fn bellows() -> Drawing {
  [-8, -20, -32, -44].map(
    y => blob("M-22 {y}l-11-6 11-6h44l11 6-11 6z", if y % 24 == -8 { :cream } else { :trim })
  ) + [rect(-28, -9, 56, 9, 3, :steel), rect(-28, -64, 56, 9, 3, :steel)]
}

pub fn scissor_lift() -> Drawing {
  tube("M26-10L-26-54L26-98L-26-142", :steel, 5)
    + tube("M-26-10L26-54L-26-98L26-142", :yellow, 5)
    + [-32, -76, -120].map(y => circle(0, y, 4, :trim).thin())
    + pair([circle(26, -54, 5, :metal), circle(26, -98, 5, :metal)])
    + [rect(-35, -10, 70, 10, 3, :trim), rect(-35, -150, 70, 10, 3, :trim)]
}

pub fn mast() -> Drawing {
  [
    rect(-8, -158, 16, 60, 2, :metal),
    rect(-13, -108, 26, 56, 2, :cream),
    rect(-18, -58, 36, 54, 2, :coat),
    line("M-13-92h9M-13-82h6M-13-72h9M-8-144h7M-8-134h5M-8-124h7", weight: 2),
    gleam("M-9-44v24"),
    rect(-16, -112, 32, 9, 3, :trim),
    rect(-21, -62, 42, 9, 3, :trim),
    rect(-28, -10, 56, 10, 3, :trim),
    rect(-24, -164, 48, 9, 4, :trim),
  ]
}
