// What the player has chosen, which this browser remembers.
import storage

live level_view = storage.slot("villagers-view", false)

// In the villagers' view, down stays down and it's the ship that turns.
pub live is_villagers_view = @level_view.value

pub fn toggle_view() { @level_view.set(not @is_villagers_view) }
