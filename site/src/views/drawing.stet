// Puts drawings on the page, as SVG.
import ../art/backdrop { backdrop }
import ../art/paint { Paint }
import ../art/pieces { drawing_of }
import ../art/shapes { Drawing }
import ../layout { Piece }
import ../parts { Part }
import ../selection
import ../staging { Framing, stage_size }

pub view Shapes(drawing: Drawing, paint: Paint) {
  for i, shape in drawing key i {
    <path
      class={if shape.motion != :still { shape.motion.name }}
      d={shape.path}
      fill={paint.color(shape.fill)}
      stroke={paint.color(shape.stroke)}
      stroke-width={shape.weight}
      transform={shape.transform}
    />
  }
}

// Holds a robot's pieces, and glides to a new size when the robot changes.
pub view Stage(framing: Framing, children: view()) {
  <g
    class="glides"
    style.transform="translate({framing.x}px, {framing.y}px) scale({framing.scale})"
  >
    children()
  </g>
}

// A piece at its own `at`, which can be clicked to pick it. The keyboard's way to do that is the
// parts list. A new part in the same place is drawn afresh, so that it pops in.
pub view PieceArt(piece: Piece, paint: Paint) {
  live box = piece.outline()

  <g
    class="piece glides"
    role="presentation"
    class.selected={selection.is_selected(piece.place)}
    data-part={piece.part.name}
    data-place={piece.place.name}
    style.transform="translate({piece.at.x}px, {piece.at.y}px)"
    on.click={selection.pick(piece.place)}
  >
    <title>{piece.part.label}</title>
    <g transform={if piece.is_mirrored() { "scale(-1 1)" }}>
      // This catches a click that just misses a thin part. The boxes of arms overlap, so they have
      // none.
      if piece.place.kind != :arm {
        <rect
          x={@box.left}
          y={@box.top}
          width={@box.width()}
          height={@box.height()}
          fill="transparent"
        />
      }
      <g class="pops" key={piece.part}>
        <Shapes drawing={drawing_of(piece)} paint={paint}/>
      </g>
    </g>
  </g>
}

// A robot that's only to be looked at. Each piece goes behind its host, as in the portrait.
pub view StillRobot(pieces: [Piece], paint: Paint) {
  for piece in pieces.reversed() key piece.place {
    <g
      class="still-piece"
      data-part={piece.part.name}
      transform="translate({piece.at.x} {piece.at.y}) scale({if piece.is_mirrored() { -1 } else { 1 }} 1)"
    >
      <Shapes drawing={drawing_of(piece)} paint={paint}/>
    </g>
  }
}

// In a tall frame there's more sky. With `fills_frame`, a small robot is drawn as large as any
// other.
pub view StillPortrait(pieces: [Piece], paint: Paint, name: Str, fills_frame: Bool = false) {
  live extent = layout.extent(pieces)
  live framing = if fills_frame {
    staging.filling_floor(@extent)
  } else {
    staging.on_floor(@extent)
  }

  <svg
    class="art"
    viewBox="0 0 {stage_size} {stage_size}"
    preserveAspectRatio="xMidYMax"
    style.background-color={paint.sky}
    role="img"
    aria-label="A portrait of {name}"
  >
    <Shapes drawing={backdrop()} paint={paint}/>
    <g transform="translate({@framing.x} {@framing.y}) scale({@framing.scale})">
      <StillRobot pieces={pieces} paint={paint}/>
    </g>
  </svg>
}

// A small picture of a part by itself, to go beside its name.
pub view PartIcon(part: Part, paint: Paint) {
  live piece = layout.loose_piece(part)
  live box = @piece.outline().widened(16)

  <svg
    class="art part-icon"
    viewBox="{@box.left} {@box.top} {@box.width()} {@box.height()}"
    aria-hidden="true"
  >
    <Shapes drawing={drawing_of(@piece)} paint={paint}/>
  </svg>
}
