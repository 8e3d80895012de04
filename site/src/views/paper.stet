// What's printed. Paper has drawings of its own, which no step or zoom on the screen can reach.
import ../character { Character }
import ../layout
import ../parts_list
import ../wording
import ../workshop
import ./drawing { StillPortrait }
import ./exploded { Diagram, legend }
import ./parts_table { PrintedTable }
import ./portrait { Price }

pub view Paper() {
  <div class="paper"><RobotSheet robot={workshop.character}/></div>
}

view RobotSheet(robot: Character) {
  live pieces = layout.lay_out(robot.design.robot.build)
  live lines = parts_list.list_parts(@pieces)
  live is_to_color = robot.paint == :blank

  <article class="sheet robot-sheet" class.to-color={@is_to_color}>
    <header>
      <h2>{robot.name()}</h2>
      <p class="model">{wording.model_name(robot.design.robot)}</p>
      <p class="blurb">{wording.blurb(robot.design.robot)}</p>
    </header>
    <div class="plate likeness">
      <StillPortrait
        pieces={@pieces}
        paint={robot.paint}
        name={robot.name()}
        fills_frame={@is_to_color}
      />
      <Price build={robot.design.robot.build}/>
    </div>
    <figure class="plate blueprint">
      <div class="picture">
        <Diagram pieces={@pieces} lines={@lines} paint={robot.paint} name={robot.name()}/>
      </div>
      <figcaption><h3>"Exploded view"</h3><p class="instruction">{legend}</p></figcaption>
    </figure>
    <PrintedTable lines={@lines} paint={robot.paint}/>
  </article>
}
