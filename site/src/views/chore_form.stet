// The order form, with a box to tick for each chore.
import ../chores { Chore }
import ../parts { Part, can_do }
import ../workshop
import ./drawing { PartIcon }

pub view ChoreForm() {
  <fieldset class="tiles chores">
    <legend>"What should your robot do?"</legend>
    for chore in Chore.all { <ChoreTile chore={chore}/> }
  </fieldset>
}

// A ticked chore shows the part that does it, and any other shows one that could.
view ChoreTile(chore: Chore) {
  live is_ticked = workshop.design.robot.chores.has(chore)
  live worker = workshop.pieces.first_where(piece => @is_ticked and can_do(piece.part, chore))?.part
  live pictured = @worker else example_for(chore)

  <label class="tile">
    <input
      type="checkbox"
      aria-label={chore.label}
      checked={@is_ticked}
      on.change={workshop.set_chore(chore, checked)}
    />
    <PartIcon part={@pictured} paint={workshop.paint}/>
    <span>
      {chore.label}
      if @worker is some(part) { <small>{part.label}</small> }
    </span>
  </label>
}

// A tool that does nothing else is the easiest to recognize.
fn example_for(chore: Chore) -> Part {
  workers = Part.all.filter(part => can_do(part, chore))
  workers.min_by(part => (part.kind() != :tool, part.chores().size))
    else panic("every chore has a part")
}
