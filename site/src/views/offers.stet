// Guesses at how she says a line's words, each put as a question.
import icons { Icon }
import ../rules/offer { Offer, max_changes }
import ../state
import ./focus { return_to_line }

pub view Offers() {
  <div class="offers">
    <button on.click={state.find_offers()}>
      <Icon name={icons.spell_check}/>"Is it only my spelling?"
    </button>
    <div role="status" aria-label="Offers">
      offers = state.offers else return
      if offers.is_empty() {
        <p class="none">
          "I found no way to mend it by up to {max_changes} doubled vowels or nasals. If you say a word another way, you can still teach it."
        </p>
        return
      }
      <p class="muted">
        "I’m only guessing, so say yes only if it’s how you speak. A yes teaches those words for every poem."
      </p>
      <ul>
        for index, offer in offers key index { <Guess offer={offer} index={index}/> }
      </ul>
    </div>
  </div>
}

view Guess(offer: Offer, index: Size) {
  fn say_yes() {
    if state.teach(offer.ways) { return_to_line() }
  }

  <li>
    <div id="offer-{index}">
      <strong class="verse">
        "Do you say {offer.ways.map(way => "“{way.word}” as {way.said}").join(", and ")}?"
      </strong>
      <small>"Then it’s {offer.meters.map(meter => meter.name).join(" or ")}"</small>
    </div>
    <button aria-describedby="offer-{index}" on.click={say_yes()}>
      "Yes, I say {offer.ways.map(way => way.said).join(" and ")}"
    </button>
  </li>
}
