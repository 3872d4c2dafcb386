// What takes the engine's place when the voyage is over.
import browser
import icons { Icon }
import widgets/toasts
import ../current
import ../links
import ../logbook
import ../postcard
import ../rules/ending { headline, skyline_summary, verdict }
import ../rules/ship { Fate }
import ../rules/spills { Hazard }
import ../rules/village_number { village_name }
import ../starting
import ./records { icon_of }

fn tally(hazard: Hazard) -> Text {
  count = current.voyage.spills_of(hazard)
  match hazard {
    :cake => "{count.with_noun("cake", "cakes")} toppled"
    :apples => "{count.with_noun("harvest", "harvests")} lost"
    :kitchen => "{count.with_noun("kitchen", "kitchens")} upset"
    :pond => count.with_noun("flood", "floods")
  }
}

pub view Arrival(fate: Fate) {
  var is_ready = false

  // The link, if the browser wouldn't copy it.
  var uncopied: Text? = none

  action copy_link() {
    skip if running

    link = links.link_to(current.voyage.number)
    is_copied = await Clipboard.write(link)
    @uncopied = if is_copied { none } else { link }
    if is_copied { toasts.show("Link copied.", kind: :success) }
  }

  // On a phone, "New village" appears under a thumb that may still be tapping the engine.
  task wait_for_thumb {
    await sleep(1s)
    @is_ready = true
  }

  // This takes the focus, or a late tap of Space would press whichever button was last used.
  <section class="arrival {fate.name}" aria-label="The end of the voyage" tabindex="-1" autofocus>
    <div role="alert">
      <b class="village">{village_name(current.voyage.number)}</b>
      <h2>{headline(current.voyage.ship, fate)}</h2>
      <p id="verdict">"{verdict(current.voyage, fate)} {skyline_summary(current.voyage)}"</p>
      <ul>
        for hazard in Hazard.all { <li><Icon name={icon_of(hazard)}/>{tally(hazard)}</li> }
      </ul>
    </div>
    <div class="next">
      <button class="primary" disabled={not @is_ready} on.click={starting.start(none)}>
        "New village"
      </button>
      <button disabled={not @is_ready} on.click={starting.start(current.voyage.number)}>
        "Fly this village again"
      </button>
      <button disabled={not @is_ready} on.click={copy_link()}>"Copy link"</button>
      <button disabled={not @is_ready} on.click={postcard.download(current.voyage, fate)}>
        "Save a postcard"
      </button>
      if logbook.fewest_spills is some(fewest) {
        <small id="best">"Best arrival: {fewest.with_noun("spill", "spills")}"</small>
      }
    </div>
    if @uncopied is some(link) {
      <p class="uncopied" role="alert">
        "Copy this link: "
        <span id="link" on.mount={document.get_selection()?.select_all_children(element)}>{link}</span>
      </p>
    }
  </section>
}
