# Reviews

## 2027-01-09, at a83b923

Two bugs, both in keeping a voyage, and both needing an unusual second tab. None was found in the rules of flight.

**Tried,** on the built page in Chromium:

- 70 random voyages, old and new, some with reloads, against a separate model of the ship. The gauges, both forecasts, and the lost harvests and floods all agreed.
- Space and P with the focus in the dialog, the tabs and the table. Two fingers, a finger that slides off, and a canceled touch.
- Opening an entry twice and going back, odd links, full storage, two tabs flying at once, a frozen tab, a killed browser, and a tab with the old page.
- The glow on a phone, the tallest skyline, and the ending from 320×568 to 1280×800.

Below, "the old page" is a build of b5daa68, from before engines stayed warm. "The tapping plan" is, in every year, 24 weeks held, 10 off, and nine taps of one week held and one off. "The steady plan" is 23 held, 16 off, 8 held and 5 off.

### Bugs

**1. A reload undoes spills and changes a house, once a tab with the old page has flown.**

- Input: leave the old page open at the welcome of Village 4021. In a second tab, with today's page, fly the tapping plan for 51 years and pause. It's "On course", with 3,308 fuel and 174 spills, and Tam's house leans 11.3°. Go to the old tab, tap Space once, and pause. Go back to the second tab, which rightly still shows 174 spills, and reload it.
- Right answer: the 174 spills and Tam's 11.3° stand. SPEC.md says that a house keeps its angle, and the logbook's ticket (5f0ce2d) that no reload or tab "undoes a spill or changes a house". README.md said that a new tab follows an old one only if that undoes nothing.
- It did: came back with 164 spills, Tam's house at 10.8°, no fuel, and "Too little fuel is left to stop." The voyage that was flown is gone. Before the reload it said only "This voyage won't be kept", and afterward nothing.

**2. A frozen tab loses its voyage when the site's data is cleared and the game is opened again.**

- Input: fly Village 4021 by the steady plan for 20 years, and pause. Let the browser freeze that tab, as it may any in the background (DevTools' `Page.setWebLifecycleState`). Clear the site's data (`Storage.clearDataForOrigin`). Open the game in a second tab, and press nothing there. Go back to the first.
- Right answer: it's still paused in Year 20, with 20,390 fuel and 50 spills. README.md says that an open tab holds on to its voyage "unless another tab has set out on a new one first", and none has. A tab that isn't frozen does hold on.
- It did: showed the welcome of the second tab's village, with 33,000 fuel, and no question or note.

### Known gaps, for the owner to decide

- **A tab with the old page can cost fuel, or the whole voyage.** After 20 years of the tapping plan in a new tab, one tap in the old tab took the fuel from 21,350 to 19,348 in both, with no note. Or pause that plan in Year 72, coasting home. The old tab shows "We flew past in Year 70", and its "New village" throws the voyage away in both tabs, with no question and no entry.
- **A crash can lose a large part of a voyage.** The browser was killed after 55 seconds of play, in Year 16 with 22,399 fuel and 50 spills. It came back in Year 2, with 32,043 and 4. That's within README.md's "about a minute", but a voyage takes only three.
- **An old voyage is lost if storage is exactly full.** One kept in Year 20 opened, said "This voyage won't be kept" once it flew on, and was gone after a reload.
- **The advice can miss a lost voyage.** After 920 weeks held and 208 off it says "Burn more", and doing so ends with the lamp going out. The owner has already accepted this one (494f1a4).
