// Starting another voyage, which may mean giving this one up.
import widgets/dialog
import ./current
import ./game
import ./rules/village_number { VillageNumber, village_name }

// With no number, the village is drawn at random.
pub action start(village: VillageNumber?) {
  skip if running

  game.catch_up()
  while game.phase is :flying | :paused {
    game.pause()
    asked_about = current.id
    is_agreed = await dialog.confirm(
      "Abandon this voyage?",
      detail: what_is_lost(village),
      accept: "Abandon it",
      is_destructive: true,
    )
    if not is_agreed { return }

    // Another tab may have begun a voyage meanwhile, which the yes wasn't meant for.
    game.catch_up()
    if current.id == asked_about { return game.abandon(village) }
  }

  game.fly_again(village)
}

// After a link, or with an entry open, "this village" could mean either of two.
fn what_is_lost(next: VillageNumber?) -> Text {
  village = next else return "This village and its chronicle will be lost."
  "Your voyage in {village_name(current.voyage.number)} will be lost, and a new one will begin in "
    + "{village_name(village)}."
}
