// The page of the order form where one part is locked, swapped or moved.
import icons { Icon }
import ../blurbs
import ../design
import ../offers { Offer }
import ../places { Place }
import ../refusals
import ../selection
import ../workshop
import ./drawing { PartIcon }

pub view SwapForm() {
  live place = selection.place
  live is_locked = workshop.design.is_locked(@place)
  live lock_count = workshop.design.locks.size
  live choices = offers.offers_for(workshop.design, @place)
  live hands = design.other_hands(workshop.design.robot.build, @place)

  <div class="swap-form" style.--move-rows={@hands.size.ceil_div(3)}>
    <label>
      <span class="prompt">"Click a part in either picture, or pick it here"</span>
      <select
        id="part-picker"
        aria-label="Part to change"
        value={@place}
        on.change={selection.pick(value)}
      >
        for piece in workshop.pieces if piece.place == piece.place.lead() key piece.place {
          <option value={piece.place.name}>"{piece.part.label} ({piece.place.label})"</option>
        }
      </select>
    </label>
    <p class="joint">{blurbs.joint(workshop.design.robot.build, @place)}</p>
    <div class="locks">
      <label>
        <input
          type="checkbox"
          role="switch"
          checked={@is_locked}
          on.change={workshop.set_lock(@place, checked)}
        />
        "Lock this part"
      </label>
      <button class="ghost small" disabled={@lock_count == 0} on.click={workshop.unlock_all()}>
        <Icon name={icons.lock_open}/>"Unlock all"
      </button>
    </div>
    if not @hands.is_empty() {
      <div class="moves">
        for hand in @hands {
          <button id="move-to-{hand.name}" on.click={move_tool(@place, hand)}>
            "Move to the " <b>{hand.label}</b>
          </button>
        }
      </div>
    }
    <div class="tiles offers" role="group" aria-label="Parts to swap in" key={@place}>
      for offer in @choices { <OfferTile offer={offer} place={@place}/> }
    </div>
  </div>
}

// The button that moves a tool goes once it's there, so the focus passes to the one that moves it
// back.
fn move_tool(from: Place, to: Place) {
  focused = if selection.move_tool(to) { from } else { to }
  Window.focus("move-to-{focused.name}")
  selection.show_with_robot("move-to-{focused.name}")
}

// A swap that would be refused can still be pressed, to hear why.
view OfferTile(offer: Offer, place: Place) {
  <button
    id="offer-{offer.part.name}"
    class="plain tile"
    class.unavailable={offer.outcome is :refused(_)}
    data-offer={offer.part.name}
    aria-pressed={offer.outcome is :fitted}
    on.click={
      workshop.swap(place, offer.part)
      selection.show_with_robot("offer-{offer.part.name}")
    }
  >
    <PartIcon part={offer.part} paint={workshop.paint}/>
    <span>
      {offer.part.label}
      <small>{blurbs.selling_point(offer.part)}</small>
      match offer.outcome {
        :fitted => <small class="outcome">"On your robot"</small>
        :possible(extras) => for extra in extras {
          <small class="outcome extra">"+ {extra}"</small>
        }
        :refused(refusal) => <small class="outcome reason">{refusals.in_brief(refusal)}</small>
      }
    </span>
  </button>
}
