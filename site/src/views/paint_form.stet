// The page of the order form where the robot is named and painted.
import ../art/paint { Paint }
import ../naming
import ../parts { Part }
import ../workshop
import ./drawing { PartIcon }

pub view PaintForm() {
  live robot = workshop.design.robot
  live head = @robot.build.get(:head) else Part.box_head

  <div class="paint-form">
    <label>
      <span class="heading">"Its name"</span>
      <input
        maxlength={naming.longest_name}
        placeholder={naming.pet_name(@robot)}
        autocomplete="off"
        value={workshop.given_name}
        on.input={workshop.set_name(value)}
      />
    </label>
    <fieldset class="tiles paints">
      <legend>"Its paint"</legend>
      for paint in Paint.all {
        <label class="tile" style.background-color={paint.ray}>
          <input
            type="radio"
            name="paint"
            checked={workshop.paint == paint}
            on.change={workshop.set_paint(paint)}
          />
          <PartIcon part={@head} paint={paint}/>
          {paint.label}
        </label>
      }
    </fieldset>
  </div>
}
