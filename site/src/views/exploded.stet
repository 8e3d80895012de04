// The exploded view, which can be put together a step at a time.
import icons { Icon }
import extra/zoomable { Zoomable }
import ../art/paint { Paint }
import ../exploding { Callout, balloon_radius }
import ../geometry { Point }
import ../layout { Piece }
import ../parts_list { Line }
import ../selection
import ../staging { stage_size }
import ../workshop
import ./drawing { PieceArt, Stage }

const step_time = 900ms
pub const legend = "The numbers show the order of assembly, and match the parts list."

var steps_done = 0

live step_count = workshop.lines.size

// The steps of one robot mean nothing for the next.
task start_over {
  restart on workshop.pieces

  go_to_step(0)
}

action put_together() {
  skip if running

  loop {
    @steps_done += 1
    if @steps_done >= @step_count { return }
    await sleep(step_time)
  }
}

fn go_to_step(step: Int) {
  put_together.stop()
  @steps_done = step
}

pub view ExplodedView() {
  <figure class="plate blueprint exploded">
    <div class="picture">
      <Zoomable label="Exploded view" most={4.0}>
        <Diagram
          pieces={workshop.pieces}
          lines={workshop.lines}
          paint={workshop.paint}
          name={workshop.name}
          step={@steps_done}
          shows_locks={true}
        />
      </Zoomable>
    </div>
    <figcaption><Steps/></figcaption>
  </figure>
}

// The robot as it is after `step` steps of its assembly.
pub view Diagram(
  pieces: [Piece],
  lines: [Line],
  paint: Paint,
  name: Str,
  step: Int = 0,
  shows_locks: Bool = false,
) {
  live callouts = exploding.pull_apart(pieces, lines, step)

  <svg
    class="art"
    viewBox="0 0 {stage_size} {stage_size}"
    role="img"
    aria-label="The pieces of {name}, numbered as in the parts list"
  >
    <Stage framing={staging.centered(exploding.extent(pieces, lines))}>
      for callout in @callouts key callout.piece.place { <Guide callout={callout} step={step}/> }
      for callout in @callouts.reversed() key callout.piece.place {
        <PieceArt piece={callout.piece} paint={paint}/>
      }
      for callout in @callouts key callout.piece.place { <Balloon callout={callout} step={step}/> }
      for callout in @callouts
          if shows_locks and workshop.design.is_locked(callout.piece.place)
          key callout.piece.place {
        <Padlock at={callout.piece.bounds().middle()}/>
      }
    </Stage>
  </svg>
}

// The lines from a plug to its socket and from a piece to its balloon, which go behind the pieces.
view Guide(callout: Callout, step: Int) {
  live at = callout.piece.at
  live pull = exploding.pull(callout.piece.place)
  live balloon = exploding.balloon_for(callout.piece)

  <g class="glides" style.transform="translate({@at.x}px, {@at.y}px)">
    if not callout.is_fitted { <line class="guide" x2={-@pull.x} y2={-@pull.y}/> }
    if callout.number >= step {
      <line
        class="string"
        x1={@balloon.tied_to.x}
        y1={@balloon.tied_to.y}
        x2={@balloon.at.x}
        y2={@balloon.at.y}
      />
    }
  </g>
}

view Balloon(callout: Callout, step: Int) {
  live at = callout.piece.at.plus(exploding.balloon_for(callout.piece).at)

  if callout.number >= step {
    <g
      class="balloon glides"
      role="presentation"
      on.click={selection.pick(callout.piece.place)}
      class.current={callout.number == step}
      style.transform="translate({@at.x}px, {@at.y}px)"
    >
      <circle r={balloon_radius}/>
      <text y="7">"{callout.number}"</text>
    </g>
  }
}

view Padlock(at: Point) {
  <g class="padlock glides" style.transform="translate({at.x}px, {at.y}px)">
    <circle r="17"/>
    <path d="M-5-2v-3a5 5 0 0 1 10 0v3M-8-2h16v11h-16z"/>
  </g>
}

view Steps() {
  <div class="steps">
    <h2>"Exploded view"</h2>
    <button class="small" on.click={press_play()}>
      if put_together.running {
        <Icon name={icons.pause}/>"Pause"
      } else if @steps_done >= @step_count {
        <Icon name={icons.expand}/>"Pull it apart"
      } else {
        <Icon name={icons.play}/>"Put it together"
      }
    </button>
    <input
      type="range"
      aria-label="Assembly step"
      min="0"
      max={@step_count}
      value={@steps_done}
      on.input={go_to_step(value)}
    />
  </div>
  <p class="instruction" aria-live="polite">
    if workshop.lines.get(@steps_done - 1) is some(line) {
      <strong>"Step {line.number} of {@step_count}. "</strong>
      {exploding.instruction(line, workshop.pieces)}
    } else {
      {legend}
    }
  </p>
}

fn press_play() {
  if put_together.running {
    put_together.stop()
  } else if @steps_done >= @step_count {
    go_to_step(0)
  } else {
    put_together()
  }
}
