// A card for each robot in My catalog.
import icons { Icon }
import ../catalog_news
import ../catalog_state
import ../character { Character, Entry }
import ../layout
import ../my_catalog { Change, Taken, Way }
import ../parts_list
import ../workshop
import ./drawing { StillPortrait }

pub view Cards() {
  live entries = catalog_state.catalog.entries

  <ol class="cards" aria-label="Kept robots">
    // Text that has been edited by hand may have the same entry twice.
    for at, entry in @entries key (entry, @entries[..at].count(other => other == entry)) {
      <Gap at={at}/>
      <Card entry={entry} at={at}/>
    }
    <Gap at={@entries.size}/>
  </ol>
}

view Card(entry: Entry, at: Size) {
  live found = character.read(entry)
  live name = catalog_news.name_on(entry)

  <li class="plate kept" id="card-{at + 1}" tabindex="-1" aria-label={@name}>
    if @found is some(robot) {
      <StillPortrait
        pieces={layout.lay_out(robot.design.robot.build)}
        paint={robot.paint}
        name={@name}
      />
      <h3>{robot.name()}</h3>
      <p class="cost">"{parts_list.price(robot.design.robot.build)} buttons"</p>
    } else {
      <div class="mystery" aria-hidden="true">"?"</div>
      <h3>"A mystery robot"</h3>
      <p class="trouble">"This one can't be read, or no longer works."</p>
    }
    <div class="card-buttons">
      if @found is some(robot) {
        <button class="open" aria-label="Open {@name}" on.click={open(robot)}>
          <Icon name={icons.pencil}/>"Open"
        </button>
      }
      <button
        aria-label="Replace {@name}"
        title="Put the robot on the page in its place"
        on.click={take_away(entry, :replace(entry, workshop.character), event)}
      >
        "Replace"
      </button>
      <button aria-label="Remove {@name}" on.click={take_away(entry, :remove(entry), event)}>
        "Remove"
      </button>
      for way in Way.all {
        // It isn't disabled at the end of the row, which would drop the keyboard's focus.
        <button
          id="move-{at + 1}-{way.name}"
          aria-label="Move {@name} {way.name}"
          aria-disabled={catalog_state.catalog.entries.get(at + way.step) is none}
          on.click={
            if catalog_state.change(:move(entry, way), event) {
              Window.focus("move-{at + way.step + 1}-{way.name}")
            }
          }
        >
          if way == :earlier { "← Earlier" } else { "Later →" }
        </button>
      }
    </div>
    if catalog_state.catalog.taken is some(taken) and taken.was_replaced and taken.at == at {
      <PutBack taken={taken}/>
    }
  </li>
}

// Marks where a card was removed, if that's just before the position `at`.
view Gap(at: Size) {
  if catalog_state.catalog.taken is some(taken) and not taken.was_replaced and taken.at == at {
    <li class="gap"><PutBack taken={taken}/></li>
  }
}

view PutBack(taken: Taken) {
  <div class="put-back">
    <p>{catalog_news.describe_taken(taken)}</p>
    <button id="put-back" on.click={put_back(taken, event)}>
      <Icon name={icons.undo_2}/>"Put it back"
    </button>
  </div>
}

// The button that was pressed goes with its card, so the focus needs somewhere else to be.
fn take_away(entry: Entry, change: Change, press: PointerEvent) {
  if catalog_state.change(change, press) and catalog_state.catalog.taken?.entry == entry {
    Window.focus("put-back")
  }
}

fn put_back(taken: Taken, press: PointerEvent) {
  if catalog_state.change(:put_back(taken.entry), press) { Window.focus("card-{taken.at + 1}") }
}

fn open(robot: Character) {
  workshop.open(robot)

  // On a phone the portrait is sticky, so it's the top of the page that has to be scrolled to.
  Window.scroll_to("masthead")
  Window.scroll_into_view("portrait")
  Window.focus("portrait")
}
