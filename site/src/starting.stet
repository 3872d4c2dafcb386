// Starting another voyage, which may mean giving this one up.
import widgets/dialog
import ./clock
import ./current
import ./keeping
import ./on_show
import ./rules/village_number { VillageNumber, village_name }
import ./syncing

// With no number, the village is drawn at random.
pub action start(village: VillageNumber?) {
  skip if running

  syncing.catch_up()
  while clock.phase is :flying | :paused {
    clock.pause()
    asked_about = current.id
    is_agreed = await dialog.confirm(
      "Abandon this voyage?",
      detail: what_is_lost(village),
      accept: "Abandon it",
      is_destructive: true,
    )
    if not is_agreed { return }

    // Another tab may have begun a voyage meanwhile, which the yes wasn't meant for.
    syncing.catch_up()
    if current.id == asked_about { return abandon(village) }
  }

  begin_unasked(village)
}

// After a link, or with an entry open, "this village" could mean either of two.
fn what_is_lost(next: VillageNumber?) -> Text {
  village = next else return "This village and its chronicle will be lost."
  "Your voyage in {village_name(current.voyage.number)} will be lost, and a new one will begin in "
    + "{village_name(village)}."
}

// Gives up a voyage, which app.stet only allows once the player has agreed.
pub fn abandon(village: VillageNumber?) { begin(village) }

// Starts without asking, which is only done when there's nothing to lose.
pub fn begin_unasked(village: VillageNumber?) {
  spec ship = old current.voyage.ship
  claim if ship.week > 0 and ship.is_under_way() {
    current.voyage == old current.voyage
  } else {
    current.voyage.presses.is_empty() and (village is none or current.voyage.number == village)
  }

  if not current.voyage.ship.is_in_mid_flight() { begin(village) }
}

fn begin(village: VillageNumber?) {
  current.begin_anew(village)
  keeping.keep()
  on_show.close_entry()
  clock.come_to_rest()
}
