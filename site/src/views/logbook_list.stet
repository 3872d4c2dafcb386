// The logbook's entries, newest first.
import ../logbook
import ../rules/ending { headline }
import ../rules/village_number { village_name }

pub view LogbookList() {
  if logbook.entries.is_empty() {
    <p class="purpose">
      "Each voyage that ends is written here, so that you can see its skyline or fly its village "
      "again. The logbook keeps your latest 20, and your best arrival."
    </p>
    return
  }

  <ol class="logbook">
    for entry in logbook.entries key entry.flight.id {
      <li>
        <small>
          "{village_name(entry.flight.village)}, {entry.spills.with_noun("spill", "spills")} "
          if entry.flight.id == logbook.best?.flight.id { <b class="best">"Best"</b> }
        </small>
        <span class="headline">{headline(entry.ship, entry.fate)}</span>
      </li>
    }
  </ol>
}
