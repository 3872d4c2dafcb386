# Reviews

The four bugs below have since been mended. So have two of the gaps: the upright phone, and the tab with the old page.

## 2027-01-09, at f090b6e

A second review, of what the one below left out. Two bugs: the engine can't be held through Chromium's own accessibility click, and a first touch saves up its tunes and plays them all at once. No new way to lose a voyage was found. The code hasn't changed since that review, so its two bugs are still open.

**Tried,** on the built page in Chromium:

- The button through the browser's accessibility tree, and sound under a long or canceled first touch.
- Four minutes of random keys, clicks, double clicks, resizes, reloads and links at real speed. The fuel shown always matched the saved presses, by a separate model, and the button never stuck.
- Back and Forward around a link's question and in mid-burn, Enter held on "Start over", sorting the houses, and damaged settings.
- 32 screen sizes, high contrast, a slowed processor, a postcard of Village 999999, and each ending left open for 15 minutes of the page's clock.
- The tests' careful pilot in 300 villages, by `stet eval`. Every one arrived with no spills.

### Bugs

**1. A click from assistive software taps the engine, and never holds it.**

- Input: at the welcome of Village 4021, give the button its accessibility default action, which is how voice control or a switch asks the browser to press it. Wait 6 weeks, and do it again. To send one, start Chromium with `--force-renderer-accessibility`, `--load-extension` and `--allowlisted-extension-id`, for an extension whose manifest has `"automation": {"desktop": true}`. Find the button under `chrome.automation.getDesktop`, and call its `doDefault()`. This was Chromium 156 on Linux, and no real voice or switch software was tried.
- Right answer: after 6 weeks it's 12° with 32,948 fuel, the button says "Click again to level out", and the second click lets go. README.md offers this "with voice control or a switch". Its ticket (494f1a4) says that "a tap would be no use to them, since it spends 12 fuel for 2 of braking".
- It did: burned for one week. After 6 it was 0° with 32,988, the button said "Hold to burn", and the advice said "Wasting fuel. Make longer burns." The second click left 32,976. Chromium sends this click with a pointerdown, mousedown, pointerup and mouseup of its own, so it isn't "bare" by README.md's letter, but the player has no press to hold. A script's `click()` does hold the button.

**2. A long first touch is silent, and then plays all its tunes at once, loudly.**

- Input: on a touch screen, at the welcome of Village 4021, turn the sound on and close the tab. Open the game in a new tab, and make the first touch a 10-second hold on the button. Lift the finger.
- Right answer: the browser allows no sound until that finger lifts, so the tunes of those weeks are missed. A tune belongs to the week of its spill, and the same hold after one tap on the picture peaks at 0.27 of full scale.
- It did: played 13 tunes together as the finger lifted, peaking at 0.93, which is 11 dB louder. After a 20-second hold it played 24, and peaked at 1.68, past where sound clips. After 5 seconds it peaked at 0.47.

### Gaps, for the owner to decide

- **An upright phone can hide the advice, and part of the button.** At 390×664, about what's left of a 390×844 phone under its browser's bars, the advice is wholly below the screen, even when it says that the voyage is lost. At 375×553 only the top 34 of the button's 88 pixels show, without its words. At 320×454 none of it does. README.md only promises these together on a phone on its side.
- **A double tap on "Back" sets the paused voyage flying.** At 390×800 and 390×664, with a logbook entry open, the second tap lands on the engine, which has taken that place. The engine fired and the clock ran on. The ending's own buttons wait a second for such a thumb.
- **High contrast blanks the almanac's bars.** With `forced-colors: active`, harvests and weddings keep their words and icons but have no edges, so it's hard to see when one starts or ends. The dot for the tilt and the button's outline go too.

## 2027-01-09, at a83b923

Two bugs, both in keeping a voyage, and both needing an unusual second tab. None was found in the rules of flight.

**Tried,** on the built page in Chromium:

- 70 random voyages, old and new, some with reloads, against a separate model of the ship. The gauges, both forecasts, and the lost harvests and floods all agreed.
- Space and P with the focus in the dialog, the tabs and the table. Two fingers, a finger that slides off, and a canceled touch.
- Opening an entry twice and going back, odd links, full storage, two tabs flying at once, a frozen tab, a killed browser, and a tab with the old page.
- The glow on a phone, the tallest skyline, and the ending from 320×568 to 1280×800.

Below, "the old page" is a build of b5daa68, from before engines stayed warm. "The tapping plan" is, in every year, 24 weeks held, 10 off, and nine taps of one week held and one off. "The steady plan" is 23 held, 16 off, 8 held and 5 off.

### Bugs

**1. A reload undoes spills and changes a house, once a tab with the old page has flown.**

- Input: leave the old page open at the welcome of Village 4021. In a second tab, with today's page, fly the tapping plan for 51 years and pause. It's "On course", with 3,308 fuel and 174 spills, and Tam's house leans 11.3°. Go to the old tab, tap Space once, and pause. Go back to the second tab, which rightly still shows 174 spills, and reload it.
- Right answer: the 174 spills and Tam's 11.3° stand. SPEC.md says that a house keeps its angle, and the logbook's ticket (5f0ce2d) that no reload or tab "undoes a spill or changes a house". README.md said that a new tab follows an old one only if that undoes nothing.
- It did: came back with 164 spills, Tam's house at 10.8°, no fuel, and "Too little fuel is left to stop." The voyage that was flown is gone. Before the reload it said only "This voyage won't be kept", and afterward nothing.

**2. A frozen tab loses its voyage when the site's data is cleared and the game is opened again.**

- Input: fly Village 4021 by the steady plan for 20 years, and pause. Let the browser freeze that tab, as it may any in the background (DevTools' `Page.setWebLifecycleState`). Clear the site's data (`Storage.clearDataForOrigin`). Open the game in a second tab, and press nothing there. Go back to the first.
- Right answer: it's still paused in Year 20, with 20,390 fuel and 50 spills. README.md says that an open tab holds on to its voyage "unless another tab has set out on a new one first", and none has. A tab that isn't frozen does hold on.
- It did: showed the welcome of the second tab's village, with 33,000 fuel, and no question or note.

### Known gaps, for the owner to decide

- **A tab with the old page can cost fuel, or the whole voyage.** After 20 years of the tapping plan in a new tab, one tap in the old tab took the fuel from 21,350 to 19,348 in both, with no note. Or pause that plan in Year 72, coasting home. The old tab shows "We flew past in Year 70", and its "New village" throws the voyage away in both tabs, with no question and no entry.
- **A crash can lose a large part of a voyage.** The browser was killed after 55 seconds of play, in Year 16 with 22,399 fuel and 50 spills. It came back in Year 2, with 32,043 and 4. That's within README.md's "about a minute", but a voyage takes only three.
- **An old voyage is lost if storage is exactly full.** One kept in Year 20 opened, said "This voyage won't be kept" once it flew on, and was gone after a reload.
- **The advice can miss a lost voyage.** After 920 weeks held and 208 off it says "Burn more", and doing so ends with the lamp going out. The owner has already accepted this one (494f1a4).
