// The portrait of the robot, with its name and its price.
import ../art/backdrop { backdrop }
import ../blurbs
import ../layout { Build }
import ../parts_list
import ../staging { stage_size }
import ../workshop
import ./catalog_section { KeepButton }
import ./drawing { PieceArt, Shapes, Stage }

pub view Portrait() {
  live robot = workshop.design.robot

  <figure class="plate portrait">
    <div class="picture" id="portrait" tabindex="-1">
      <svg
        class="art"
        viewBox="0 0 {stage_size} {stage_size}"
        role="img"
        aria-label="A portrait of {workshop.name}"
      >
        <Shapes drawing={backdrop()} paint={workshop.paint}/>
        <Stage framing={staging.on_floor(layout.extent(workshop.pieces))}>
          // Each piece is drawn behind its host, so that the socket hides its plug.
          for piece in workshop.pieces.reversed() key piece.place {
            <PieceArt piece={piece} paint={workshop.paint}/>
          }
        </Stage>
      </svg>
      <Price build={@robot.build}/>
    </div>
    <figcaption>
      <h2>{workshop.name}</h2>
      <p class="model">{blurbs.model_name(@robot)}</p>
      <p class="blurb">{blurbs.blurb(@robot)}</p>
      <KeepButton/>
    </figcaption>
  </figure>
}

pub view Price(build: Build) {
  <p class="price">"Only " <strong>"{parts_list.price(build)}"</strong> " buttons"</p>
}
