// The voyage that the page shows: the player's own, unless one from the logbook is open.
import ./current
import ./game

pub live is_from_logbook = game.opened is not none
pub live id = game.opened?.id else current.id
pub live voyage = game.opened?.voyage else current.voyage

// The time on show, in weeks.
pub live now = if @is_from_logbook { F64(@voyage.ship.latest_week()) } else { game.now }
