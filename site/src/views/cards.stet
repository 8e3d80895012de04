// A card for each robot in My catalog.
import icons { Icon }
import ../art/backdrop { backdrop }
import ../character { Character, Entry }
import ../layout
import ../shelf
import ../staging { stage_size }
import ../wording
import ../workshop
import ./drawing { Shapes, StillRobot }

pub view Cards() {
  live entries = shelf.catalog.entries

  <ol class="cards" aria-label="Kept robots">
    // Text that has been edited by hand may have the same entry twice.
    for at, entry in @entries key (entry, @entries[..at].count(other => other == entry)) {
      <Card entry={entry} at={at}/>
    }
  </ol>
}

view Card(entry: Entry, at: Size) {
  live found = character.read(entry)

  <li class="plate kept" id="card-{at + 1}">
    if @found is some(robot) {
      <Likeness robot={robot}/>
      <h3>{robot.name()}</h3>
      <p class="cost">"{wording.price(robot.design.robot.build)} buttons"</p>
    } else {
      <div class="mystery" aria-hidden="true">"?"</div>
      <h3>"A mystery robot"</h3>
      <p class="trouble">"This one can't be read, or no longer works."</p>
    }
    <div class="card-buttons">
      if @found is some(robot) {
        <button class="open" aria-label="Open {robot.name()}" on.click={open(robot)}>
          <Icon name={icons.pencil}/>"Open"
        </button>
      }
    </div>
  </li>
}

fn open(robot: Character) {
  workshop.open(robot)

  // On a phone the portrait is sticky, so it's the top of the page that has to be scrolled to.
  Window.scroll_to("masthead")
  Window.scroll_into_view("portrait")
  Window.focus("portrait")
}

view Likeness(robot: Character) {
  live pieces = layout.lay_out(robot.design.robot.build)
  live framing = staging.on_floor(layout.extent(@pieces))

  <svg
    class="art"
    viewBox="0 0 {stage_size} {stage_size}"
    role="img"
    aria-label="A portrait of {robot.name()}"
  >
    <Shapes drawing={backdrop()} paint={robot.paint}/>
    <g transform="translate({@framing.x} {@framing.y}) scale({@framing.scale})">
      <StillRobot pieces={@pieces} paint={robot.paint}/>
    </g>
  </svg>
}
