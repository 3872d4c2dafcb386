// Links to a village, to send and to follow.
import browser
import widgets/toasts
import ./current
import ./rules/village_number { VillageNumber, village_in }
import ./starting

const parameter = "village"

pub fn link_to(village: VillageNumber) -> Text {
  "{window.origin}{window.location.pathname}?{parameter}={village}"
}

// Acts on the link that the page was opened by, if there was one.
pub fn follow() {
  address = URL(window.location.href)
  text = address.search_params.get(parameter) else return

  // This comes first, so that even a reload during the question doesn't ask again.
  address.search_params.delete(parameter)
  window.history.replace_state(window.history.state, "", address)

  village = village_in(text)
    else return toasts.show("That link names no village.", kind: :warning, duration: 10s)

  if village != current.voyage.number or not current.voyage.ship.is_under_way() {
    starting.start(village)
  }
}
