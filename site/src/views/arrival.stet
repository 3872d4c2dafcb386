// What takes the engine's place when the voyage is over, or one from the logbook is open.
import browser
import icons { Icon }
import widgets/toasts
import ../links
import ../logbook
import ../on_show
import ../postcard
import ../rules/ending { headline, skyline_summary, verdict }
import ../rules/ship { Fate }
import ../rules/spills { Hazard }
import ../rules/village_number { village_name }
import ../starting
import ./records { icon_of }

fn tally(hazard: Hazard) -> Text {
  count = on_show.voyage.spills_of(hazard)
  match hazard {
    :cake => "{count.with_noun("cake", "cakes")} toppled"
    :apples => "{count.with_noun("harvest", "harvests")} lost"
    :kitchen => "{count.with_noun("kitchen", "kitchens")} upset"
    :pond => count.with_noun("flood", "floods")
  }
}

pub view Arrival(fate: Fate) {
  var is_ready = on_show.is_from_logbook

  // The link, if the browser wouldn't copy it.
  var uncopied: Text? = none

  action copy_link() {
    skip if running

    link = links.link_to(on_show.voyage.number)
    is_copied = await Clipboard.write(link)
    @uncopied = if is_copied { none } else { link }
    if is_copied { toasts.show("Link copied.", kind: :success) }
  }

  // On a phone, "New village" appears under a thumb that may still be tapping the engine.
  task wait_for_thumb {
    await sleep(1s)
    @is_ready = true
  }

  // This takes the focus, or a late tap of Space would press whichever button was last used.
  <section class="arrival {fate.name}" aria-label="The end of the voyage" tabindex="-1" autofocus>
    <div role="alert">
      <p class="kicker">
        <b class="village">{village_name(on_show.voyage.number)}</b>
        if on_show.is_from_logbook { ", from the logbook" }
      </p>
      <h2>{headline(on_show.voyage.ship, fate)}</h2>
      <p id="verdict">"{verdict(on_show.voyage, fate)} {skyline_summary(on_show.voyage)}"</p>
      <ul>
        for hazard in Hazard.all { <li><Icon name={icon_of(hazard)}/>{tally(hazard)}</li> }
      </ul>
    </div>
    <div class="next">
      if on_show.is_from_logbook {
        <button class="primary" on.click={on_show.close_entry()}>"Back"</button>
      } else {
        <button class="primary" disabled={not @is_ready} on.click={starting.start(none)}>
          "New village"
        </button>
      }
      <button disabled={not @is_ready} on.click={starting.start(on_show.voyage.number)}>
        "Fly this village again"
      </button>
      <button disabled={not @is_ready} on.click={copy_link()}>"Copy link"</button>
      <button disabled={not @is_ready} on.click={postcard.download(on_show.voyage, fate)}>
        "Save a postcard"
      </button>
      if logbook.fewest_spills is some(fewest) {
        <small id="best">"Best arrival: {fewest.with_noun("spill", "spills")}"</small>
      }
    </div>
    if @uncopied is some(link) {
      <p class="uncopied" role="alert">
        "Copy this link: "
        <span id="link" on.mount={document.get_selection()?.select_all_children(element)}>
          {link}
        </span>
      </p>
    }
  </section>
}
