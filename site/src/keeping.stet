// Keeps the voyage in the browser, where all its tabs share it.
import ./current
import ./old_tabs
import ./rules/flight { Flight }
import ./stamp

pub const storage_key = "flight"

// A voyage is displaced if it wasn't kept, and another tab has since set out on a different one.
// Nobody agreed to give up either, so each tab goes on with its own.
type Standing = kept | unkept | displaced

// What has become of the saved voyage since this tab last saw it.
type Change = unchanged | removed | damaged | saved(flight: Flight, text: Text)

pub type Finding = nothing_new | taken_up | damaged

var standing = Standing.kept

// What the browser held when this tab last read or wrote it.
var last_seen: Text? = none

pub live is_kept = @standing == :kept

fn look() -> Change {
  saved = old_tabs.latest_save()
  if saved == @last_seen { return :unchanged }
  @last_seen = saved
  text = saved else return :removed
  flight = Flight.read(text) else return :damaged
  :saved(flight, text)
}

// Takes up the voyage that's saved, if that has changed, unless this tab holds on to its own.
pub fn follow() -> Finding {
  is_cut_off = stamp.check_for_break(current.id)
  match look() {
    :unchanged => :nothing_new
    :removed => {
      @standing = :unkept
      :nothing_new
    }
    :damaged => {
      @standing = :unkept
      :damaged
    }
    :saved(flight, text) => {
      @standing = give_way_or_hold_on(flight, is_cut_off)
      if @standing != :kept { return :nothing_new }
      make_safe(text)
      :taken_up
    }
  }
}

// Returns `:kept` if this tab gives way to the saved voyage. Otherwise it holds on to its own.
fn give_way_or_hold_on(saved: Flight, is_cut_off: Bool) -> Standing {
  // It holds on against the full-price page.
  if old_tabs.would_spoil_current(saved) { return :unkept }

  // It holds on to a voyage that's under way, if the other tab can't have known of that one, and so
  // can't have asked before starting another.
  is_only_copy = @standing != :kept or is_cut_off
  if saved.id != current.id and is_only_copy and current.voyage.ship.is_in_mid_flight() {
    return if saved.ship().is_in_mid_flight() { :displaced } else { :unkept }
  }

  // It gives way to anything else, unless that would take its own voyage back.
  if current.take_up(saved) { :kept } else { :unkept }
}

// A voyage that was just taken up may be an old tab's, and lack what this page saves with its own.
fn make_safe(text: Str) {
  old_tabs.copy_out_of_reach(text)
  stamp.begin_line_if_none(current.id)
}

pub fn keep() {
  if @standing == :displaced { return }
  follows_kept_voyage = @standing == :kept and @last_seen is not none
  text = Flight.of(current.id, current.voyage).write()
  if old_tabs.save_over(text) {
    if not follows_kept_voyage { stamp.begin_line(current.id) }
    @standing = :kept
    @last_seen = text
  } else {
    @standing = :unkept

    // An earlier week mustn't be left there, or a reload would give back the fuel spent since.
    if Storage.set(:local, storage_key, none) { @last_seen = none }
  }
}
