// What's printed. Paper has drawings of its own, which no step or zoom on the screen can reach.
import ../blurbs
import ../catalog_state
import ../character { Character }
import ../family
import ../layout
import ../parts_list
import ../printer { Printer }
import ../workshop
import ./drawing { PartIcon, StillPortrait }
import ./exploded { Diagram, legend }
import ./family_portrait { FamilyPortrait }
import ./parts_table { PrintedTable }
import ./portrait { Price }

pub type Printout = robot | book

// The book is drawn only while it's being printed, so the browser's own Print never gives it.
var printout = Printout.robot

task put_book_away {
  run while @printout == :book

  await Window.wait_for(["afterprint"])
  @printout = :robot
}

pub action print(wanted: Printout) {
  restart if running

  @printout = wanted
  await next_draw()
  Printer.print()
}

pub view Paper() {
  <div class="paper">
    // Another tab may empty the catalog while the dialog is open.
    if @printout == :book and not catalog_state.members.is_empty() {
      <Book/>
    } else {
      <RobotSheet robot={workshop.character}/>
    }
  </div>
}

view Book() {
  live count = catalog_state.members.size

  <article class="sheet cover" style.--rows={@count.ceil_div(family.row_size(@count, 4))}>
    <header>
      <p>"The Household Robot Catalog"</p>
      <h2>"My catalog"</h2>
      <p class="model">"Starring {@count.with_noun("little robot", "little robots")}"</p>
    </header>
    <FamilyPortrait members={catalog_state.members}/>
  </article>
  for at, member in catalog_state.members key at { <RobotSheet robot={member.character}/> }
  <article class="sheet shopping-list">
    <h2>"The family's parts list"</h2>
    <p class="model">{parts_list.totals(catalog_state.lines)}</p>
    <ul>
      for line in catalog_state.lines key line.part {
        <li>
          <PartIcon part={line.part} paint={:mint}/>
          <b>"{line.quantity}"</b>
          " × "
          <span>{line.part.label}</span>
        </li>
      }
    </ul>
  </article>
}

view RobotSheet(robot: Character) {
  live pieces = layout.lay_out(robot.design.robot.build)
  live lines = parts_list.list_parts(@pieces)
  live is_to_color = robot.paint == :blank

  <article class="sheet robot-sheet" class.to-color={@is_to_color}>
    <header>
      <h2>{robot.name()}</h2>
      <p class="model">{blurbs.model_name(robot.design.robot)}</p>
      <p class="blurb">{blurbs.blurb(robot.design.robot)}</p>
    </header>
    <div class="plate likeness">
      <StillPortrait
        pieces={@pieces}
        paint={robot.paint}
        name={robot.name()}
        fills_frame={@is_to_color}
      />
      <Price build={robot.design.robot.build}/>
    </div>
    <figure class="plate blueprint">
      <div class="picture">
        <Diagram pieces={@pieces} lines={@lines} paint={robot.paint} name={robot.name()}/>
      </div>
      <figcaption><h3>"Exploded view"</h3><p class="instruction">{legend}</p></figcaption>
    </figure>
    <PrintedTable lines={@lines} paint={robot.paint}/>
  </article>
}
