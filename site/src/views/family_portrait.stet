// The kept robots side by side, and what they can and can't do between them.
import ../blurbs
import ../family { Member }
import ./drawing { StillRobot }

// The style sheet picks whichever of the row sizes suits the width.
pub view FamilyPortrait(members: [Member]) {
  require not members.is_empty()

  live stall = family.stall(members)

  <figure class="plate family">
    <ol
      class="lineup"
      aria-label="The family portrait"
      style.--narrow-row={family.row_size(members.size, 3)}
      style.--middling-row={family.row_size(members.size, 4)}
      style.--wide-row={family.row_size(members.size, 6)}
    >
      for at, member in members key at {
        <li>
          <svg
            class="art"
            viewBox="{@stall.left} {@stall.top} {@stall.width()} {@stall.height()}"
            preserveAspectRatio="xMidYMax"
            aria-hidden="true"
          >
            <g transform="translate(0 {-member.stilts()})">
              <StillRobot pieces={member.pieces} paint={member.character.paint}/>
            </g>
          </svg>
          <p>{member.character.name()}</p>
        </li>
      }
    </ol>
    <figcaption>{blurbs.chores_left(family.chores_left(members))}</figcaption>
  </figure>
}
