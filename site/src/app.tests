// The whole page, under mixtures of everything that a player can do.
import random
import test_tabs { BrowserTab, css, open_tab, role }
import ./rules/chronicle { lines_of }
import ./rules/pilots { played }
import ./testing/playing { burn_and_pause, start_burning, wait_weeks }
import ./testing/reading { expect_paused_at, fuel, listed }
import ./testing/saves { open_with_two_entries }

with test_tabs

type Move = hold | click | pause | leave | think_again | toggle_sound | toggle_view

fn make_move(tab: BrowserTab, move: Move) {
  match move {
    :hold => {
      start_burning(tab, 4)
      tab.key_up("space")
    }
    :click => tab.click(css("#burn"))
    :pause => tab.press("p")
    :leave => {
      tab.hide()
      tab.show()
    }
    :think_again => {
      tab.click(role(:button, "Start over"))
      tab.click("Cancel")
    }
    :toggle_sound => tab.click(role(:button, "Sound"))
    :toggle_view => tab.click(role(:button, "Villagers' view"))
  }
}

// No claim covers a task inside current.stet, which could put back an earlier voyage.
test "no move gives back fuel, whichever came before it" {
  set_time_limit(5m)
  tab = open_tab("/")
  tab.set_frame_rate(10)
  tab.press("space")
  var least = 33_000
  for first in Move.all {
    for second in Move.all {
      for move in [first, second] {
        make_move(tab, move)
        wait_weeks(3)
        expect fuel(tab) <= least
        least = fuel(tab)
      }
    }
  }

  expect least < 32_500
}

test "random clicks and keys break nothing" {
  set_time_limit(3m)
  tab = open_tab("/")
  tab.set_frame_rate(4)
  tab.run_random_steps(40)
  expect 0 <= fuel(tab) <= 33_000
}

type Errand = burn | reload | follow_own_link | refuse_link | look_at_entry | change_tabs

test "no reload, tab, link or entry changes the voyage, in whatever order they come" {
  set_time_limit(10m)
  var tabs = [open_with_two_entries(), open_tab("/?village=4021")]
  var rng = random.new(1), weeks = 1
  burn_and_pause(tabs[0], weeks)
  for _ in 0..40 {
    tab = tabs[0]
    match Errand.all[rng.below(Errand.all.size)] {
      :burn => {
        // A reload leaves no part of a week over, so these are just 12.
        tab.reload()
        burn_and_pause(tab, 12)
        weeks += 12
      }
      :reload => tab.reload()
      :follow_own_link => tab.visit("/?village=4021")
      :refuse_link => {
        tab.visit("/?village=7")
        tab.press("escape")
      }
      :look_at_entry => {
        tab.click("Logbook")
        tab.click(css(".logbook li:first-child button"))
        for key in ["space", "p"] { tab.press(key) }
        wait_weeks(2)
        tab.click("Back")
      }
      :change_tabs => tabs.reverse()
    }

    unbroken = played(4021, weeks, _ => true)
    expect_paused_at(tabs[0], unbroken.ship.tilt(), unbroken.ship.fuel)
    tabs[0].click(role(:tab, "Chronicle"))
    expect tabs[0].texts(css(".chronicle li:not(:last-child) p"))
      == lines_of(unbroken.entries, unbroken.village.houses).reversed().map(line => line.story)
  }

  expect weeks > 52 and listed(tabs[0]).size == 2
}
