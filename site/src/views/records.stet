// The village's books: its chronicle and its register of houses, beside the pilot's logbook.
import fields
import icons { Icon }
import extra/data_table
import widgets/tabs
import ../on_show
import ../rules/calendar { year_of }
import ../rules/chronicle { lines_of }
import ../rules/spills { Hazard }
import ../rules/village { degrees_text }
import ./logbook_list { LogbookList }

table Book  | title: Str {
  chronicle | "Chronicle"
  houses    | "Houses"
  logbook   | "Logbook"
}

// The founders' houses have the year 0.
pub data Listing { id: Text, builder: Text, year: Int, lean: Int }
pub Listing is fields.Fields

live entries = on_show.voyage.entries
live houses = on_show.voyage.village.houses

pub fn icon_of(hazard: Hazard?) -> icons.Drawing {
  match hazard else return icons.house {
    :cake => icons.cake
    :apples => icons.apple
    :kitchen => icons.soup
    :pond => icons.droplets
  }
}

pub view Records() {
  var book = Book.chronicle

  <section class="records" aria-label="The village's records">
    <tabs.Tabs
      id="books"
      aria-label="Records"
      items={Book.all}
      selected={@book}
      on.select={@book = value}
    >
      view label(item) { {item.title} }
    </tabs.Tabs>
    <tabs.Panel id="books" class="pages">
      match @book {
        :chronicle => <Chronicle/>
        :houses => <Register/>
        :logbook => <LogbookList/>
      }
    </tabs.Panel>
  </section>
}

view Chronicle() {
  live lines = lines_of(@entries, @houses).reversed()

  <ol class="chronicle">
    for line in @lines {
      <li class.spill={line.hazard is not none}>
        <Icon name={icon_of(line.hazard)}/>
        <small>{line.heading}</small>
        <p>{line.story}</p>
      </li>
    }
    <li>
      <Icon name={icons.telescope}/>
      <small>"Spring, Year 1"</small>
      <p>"The new sun was sighted. We're told that slowing down will hardly be noticed."</p>
    </li>
  </ol>
}

view Register() {
  live listings = List.filled_by(@houses.size, index => {
    house = @houses[index]
    Listing {
      id: "{index}",
      builder: house.couple.builder.name,
      year: year_of(house.built - 1),
      lean: house.lean,
    }
  })

  live columns = [
    data_table.column("builder", "Builder", width: 80),
    data_table.column("year", "Year", width: 80, numeric: true),
    data_table.column("lean", "Lean", width: 80, numeric: true),
  ]
  live table = data_table.table(
    @listings,
    listing => listing.id,
    @columns,
    default_sort: "-year",
    is_paged: false,
  )

  <data_table.Table table={@table} label="Houses" cards={false} style.max-height="100%">
    view cell(listing, field) {
      match field {
        "lean" => "{degrees_text(listing.lean)}"
        "year" if listing.year == 0 => "before"
        else => "{@table.cell_text(listing, field)}"
      }
    }
  </data_table.Table>
}
