// Lets a tab that was frozen tell whether storage was emptied meanwhile.
//
// Such a tab hears nothing, and may wake to find another voyage kept. If that one followed its own,
// somebody agreed to give its own up. If it only followed an emptying, nobody did. So the voyages
// that follow one another form a *line*, and the browser holds a stamp for the line. A voyage that
// follows no kept one begins a new line, with a new stamp, and its successors leave that alone.
import page

const storage_key = "stamp"

// The stamp that this tab last read or wrote.
var last_seen: Text? = none

// The stamp begins with the id of the line's first voyage.
pub fn begin_line(id: Str) {
  stamp = "{id} {page.uuid()}"
  if Storage.set(:local, storage_key, stamp) { @last_seen = stamp }
}

// A voyage may be found with no stamp, as when an old tab kept it.
pub fn begin_line_if_none(id: Str) {
  if @last_seen is none { begin_line(id) }
}

// Reads the stamp, and says whether the voyage with this id has been cut off from the line since
// the last reading.
pub fn check_for_break(id: Str) -> Bool {
  stamp = Storage.get(:local, storage_key)
  is_same_line = stamp == @last_seen
  @last_seen = stamp

  // After an emptying, another tab with this very voyage may have been the first to keep one.
  began_new_line = stamp?.starts_with(id) == true
  not is_same_line and not began_new_line
}
