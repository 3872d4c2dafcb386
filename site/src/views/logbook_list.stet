// The logbook's entries, newest first.
import ../logbook
import ../on_show
import ../rules/ending { headline }
import ../rules/flight { Flight }
import ../rules/village_number { village_name }

fn open(flight: Flight) {
  on_show.open_entry(flight)

  // On a phone the logbook is far below the picture.
  Window.scroll_to("top")
}

pub view LogbookList() {
  if logbook.entries.is_empty() {
    <p class="purpose">
      "Each voyage that ends is written here, so that you can see its skyline or fly its village "
      "again. The logbook keeps your latest 20, and your best arrival."
    </p>
    return
  }

  <ol class="logbook">
    for entry in logbook.entries key entry.flight.id {
      <li>
        <button
          class="plain"
          aria-current={on_show.entry?.id == entry.flight.id}
          on.click={open(entry.flight)}
        >
          <small>
            "{village_name(entry.flight.village)}, {entry.spills.with_noun("spill", "spills")} "
            if entry.flight.id == logbook.best?.flight.id { <b class="best">"Best"</b> }
          </small>
          <span class="headline">{headline(entry.ship, entry.fate)}</span>
        </button>
      </li>
    }
  </ol>
}
