// The last good book that was entered on Desk. It's saved as it was typed, apart from the drill.
import storage
import ./rules/notation { Description }

live store = storage.slot<Description?>("desk", none)

pub live saved = @store.value
pub live was_unreadable = @store.is_unreadable

pub fn save(description: Description) { @store.set(description) }

pub fn erase() { @store.set(none) }
