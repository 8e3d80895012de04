// The SVG files of one robot and of the family. Each piece is a named group, so that an
// illustrator can pick it up and move it.
import markup
import ./art/backdrop { backdrop }
import ./art/paint { Ink, Paint }
import ./art/pieces { drawing_of }
import ./art/shapes { Shape }
import ./blurbs
import ./exploding { Balloon, Callout, balloon_radius }
import ./family { Member }
import ./layout { Piece }
import ./parts_list { Line }
import ./robot { Robot }
import ./staging { Framing, stage_size }

const margin = 40
const width = 2 * stage_size + 3 * margin
const pictures_top = 140
const list_top = pictures_top + stage_size + 60
const list_columns = 3
const row_height = 40
const robots_in_a_row = 6

// The portrait, the exploded view and the parts list.
pub fn robot_file(robot: Robot, name: Str, paint: Paint) -> Text {
  pieces = layout.lay_out(robot.build)
  lines = parts_list.list_parts(pieces)
  height = list_top + rows_for(lines) * row_height + margin
  file: Html = """
    <svg xmlns="http://www.w3.org/2000/svg" width="{width}" height="{height}" viewBox="0 0 {width} {height}"
    font-family="Georgia, serif" fill="{Ink.outline.color}" stroke-linecap="round" stroke-linejoin="round">
    <rect width="{width}" height="{height}" fill="white"/>
    {heading(robot, name)}
    {panel(margin, portrait(pieces, paint))}
    {panel(stage_size + 2 * margin, exploded(pieces, lines, paint))}
    {parts_table(lines)}
    </svg>
    """

  file.xml()
}

// Just the robots, each as a named group of its pieces.
pub fn family_file(members: [Member]) -> Text {
  require not members.is_empty()

  stall = family.stall(members)
  row_size = family.row_size(members.size, robots_in_a_row)
  (across, down) =
    (row_size * stall.width(), members.size.ceil_div(row_size) * (stall.height() + margin))
  var robots = List<Html>()
  for at, member in members {
    x = at % row_size * stall.width() - stall.left
    y = at / row_size * (stall.height() + margin) - stall.top - member.stilts()
    robots.push("""
      <g transform="translate({x} {y})"><title>{member.character.name()}</title>
      {groups(member.pieces, member.character.paint)}</g>
      """)
  }

  file: Html = """
    <svg xmlns="http://www.w3.org/2000/svg" width="{across}" height="{down}" viewBox="0 0 {across} {down}"
    stroke-linecap="round" stroke-linejoin="round">{robots}</svg>
    """

  file.xml()
}

fn heading(robot: Robot, name: Str) -> Html {
  """
    <text x="{margin}" y="76" font-size="42" font-weight="bold">{name}</text>
    <text x="{margin}" y="114" font-size="24" font-style="italic">{blurbs.model_name(robot)}</text>
    <text x="{width - margin}" y="114" font-size="20" text-anchor="end">The Household Robot Catalog · {parts_list.price(robot.build)} buttons</text>
    """
}

// The inner <svg> trims the backdrop's rays to the frame.
fn panel(x: Int, picture: Html) -> Html {
  """
    <g transform="translate({x} {pictures_top})">
    <svg width="{stage_size}" height="{stage_size}">{picture}</svg>
    <rect width="{stage_size}" height="{stage_size}" fill="none" stroke="{Ink.outline.color}" stroke-width="3"/>
    </g>
    """
}

fn portrait(pieces: [Piece], paint: Paint) -> Html {
  robot = staged(staging.on_floor(layout.extent(pieces)), groups(pieces, paint))
  "<g id='backdrop'>{paths(backdrop(), paint)}</g><g id='portrait'>{robot}</g>"
}

fn exploded(pieces: [Piece], lines: [Line], paint: Paint) -> Html {
  callouts = exploding.pull_apart(pieces, lines, 0)
  layers = callouts.map(guide)
    + groups(callouts.map(callout => callout.piece), paint)
    + callouts.map(balloon)
  "<g id='exploded-view'>{staged(staging.centered(exploding.extent(pieces, lines)), layers)}</g>"
}

fn staged(framing: Framing, layers: List<Html>) -> Html {
  "<g transform='translate({framing.x} {framing.y}) scale({framing.scale})'>{layers}</g>"
}

// Each piece goes behind its host, so that the socket hides its plug.
fn groups(pieces: [Piece], paint: Paint) -> List<Html> {
  pieces.reversed().map(piece => group(piece, paint))
}

fn group(piece: Piece, paint: Paint) -> Html {
  flip = if piece.is_mirrored() { -1 } else { 1 }
  """
    <g transform="translate({piece.at.x} {piece.at.y}) scale({flip} 1)"><title>{piece.part.label}</title>
    {paths(drawing_of(piece), paint)}</g>
    """
}

fn paths(drawing: [Shape], paint: Paint) -> List<Html> { drawing.map(shape => path(shape, paint)) }

fn path(shape: Shape, paint: Paint) -> Html {
  """
    <path d="{shape.path}" fill="{paint.color(shape.fill)}" stroke="{paint.color(shape.stroke)}"
    stroke-width="{shape.weight}" transform="{shape.transform else "scale(1)"}"/>
    """
}

fn guide(callout: Callout) -> Html {
  (plug, pull) = (callout.piece.at, exploding.pull(callout.piece.place))
  Balloon { at, tied_to } = exploding.balloon_for(callout.piece)
  """
    <g transform="translate({plug.x} {plug.y})" stroke="{Ink.outline.color}" stroke-width="2">
    <path d="M0 0L{-pull.x} {-pull.y}" stroke-dasharray="2 7"/><path d="M{tied_to.x} {tied_to.y}L{at.x} {at.y}"/>
    </g>
    """
}

fn balloon(callout: Callout) -> Html {
  at = callout.piece.at.plus(exploding.balloon_for(callout.piece).at)
  numbered(at.x, at.y, callout.number)
}

fn numbered(x: Int, y: Int, number: Int) -> Html {
  """
    <circle cx="{x}" cy="{y}" r="{balloon_radius}" fill="white" stroke="{Ink.outline.color}" stroke-width="2"/>
    <text x="{x}" y="{y + 6}" font-family="sans-serif" font-size="18" text-anchor="middle">{number}</text>
    """
}

fn rows_for(lines: [Line]) -> Int { lines.size.ceil_div(list_columns) }

fn parts_table(lines: [Line]) -> Html {
  entries = lines.map(line => entry(line, rows_for(lines)))
  "<g id='parts-list'>{entries}</g>"
}

fn entry(line: Line, rows: Int) -> Html {
  x = margin + balloon_radius + (line.number - 1) / rows * (width - margin) / list_columns
  y = list_top + (line.number - 1) % rows * row_height
  "{numbered(x, y, line.number)}<text x='{x + 28}' y='{y + 7}' font-size='21'>{line.quantity} × {line.part.label}</text>"
}
