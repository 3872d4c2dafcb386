import ./pilots { flown_steadily, played }

test "an entry reads back, and opens as the voyage that was flown" {
  voyage = if each(true, false) { flown_steadily(4021) } else { played(4021, 5200, _ => true) }
  entry = Logged.after([], "first", voyage) else panic("the voyage has ended")
  expect Logged.read(entry.write()) == entry and entry.flight.replay() == voyage
  expect Logged.read(entry.write().replace(`"spills":1`, `"spills":`)) is none
}

test "a voyage is logged once, and only when it has ended" {
  voyage = played(7, 5200, _ => false)
  first = Logged.after([], "first", voyage) else panic("the voyage has ended")
  expect Logged.after([first], "first", voyage) is none
  expect Logged.after([first], "flown the same way", voyage)?.place == 2
  expect Logged.after([], "first", played(7, 100, _ => false)) is none
}

type FewSpills = Int where 0 <= it <= 3

// The model forgets nothing, where the book is trimmed after every voyage.
test "the book has the latest 20 and the best ever, newest first" (
  endings: List<(Fate, FewSpills)>,
  flybys: FewSpills,
) {
  history = endings + List.filled(8 * flybys, (Fate.flyby, 0))
  var book = List<Logged>(), best: Int? = none
  for place, (fate, spills) in history {
    flight = Flight { id: "{place}", village: 0, weeks: "" }
    book = worth_keeping(book + [Logged { place, flight, spills, ship: Ship(), fate }])
    if fate == :orbit and (best.map(at => spills < history[at].1) else true) { best = place }

    wanted = List.filled_by(place + 1, at => place - at).filter(at => at > place - 20 or at == best)
    expect book.map(entry => entry.place) == wanted and best_of(book)?.place == best
  }
}
