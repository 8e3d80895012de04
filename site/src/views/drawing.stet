// Puts drawings on the page, as SVG.
import ../art/paint { Paint }
import ../art/pieces
import ../art/shapes { Drawing }
import ../layout
import ../parts { Part }

pub view Shapes(drawing: Drawing, paint: Paint) {
  for i, shape in drawing key i {
    <path
      class={if shape.motion != :still { shape.motion.name }}
      d={shape.path}
      fill={paint.color(shape.fill)}
      stroke={paint.color(shape.stroke)}
      stroke-width={shape.weight}
      transform={shape.transform}
    />
  }
}

// A small picture of a part by itself, to go beside its name.
pub view PartIcon(part: Part, paint: Paint) {
  live piece = layout.loose_piece(part)
  live box = @piece.outline().widened(16)

  <svg
    class="art part-icon"
    viewBox="{@box.left} {@box.top} {@box.width()} {@box.height()}"
    aria-hidden="true"
  >
    <Shapes drawing={pieces.drawing_of(@piece)} paint={paint}/>
  </svg>
}
