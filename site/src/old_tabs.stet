// A tab can keep an earlier page open for months, and that page saves over whatever it finds. So
// this one saves under keys of its own, and only reads theirs until it has flown a week itself.

pub const voyage_key = "voyage"
pub const logbook_prefix = "logbook/"
const shut_out_key = "old-tabs-shut-out"

pub fn are_shut_out() -> Bool { Storage.get(:local, shut_out_key) is not none }

// If there's no room for this, the next week tries again.
pub fn shut_out() { _ = Storage.set(:local, shut_out_key, "") }
