stet 56 sha384:658c0ceddce032c2ec93ad0d6c2df790ca35b82e3f3ce2910de0543e517042ed50e513aa28f6096ac7d51be6bb79e9c1

// The sites that the page may load from or send to. It checks each address against this as it runs (stet doc NEEDS, Pages).
limits site
  may connect to self

  // No handler may put back an earlier voyage. A new way to change it has to be listed here.
  nobody may use site/src/current.stet except site/src/current.voyage, site/src/current.id, site/src/current.pass_week, site/src/current.begin_anew, site/src/current.take_up
  only site/src/keeping may use site/src/current.take_up
  only site/src/clock may use site/src/current.pass_week
  only site/src/starting may use site/src/current.begin_anew
  only site/src/current may use site/src/rules/voyage.Voyage.pass_week
  only site/src/current, site/src/rules/flight may use site/src/rules/voyage.Voyage.new, site/src/rules/voyage.Voyage.fly_on

  // These are pub only for the clock and the files that work with it, and not for a handler to call.
  only site/src/grips may use site/src/clock.start
  only site/src/starting, site/src/syncing may use site/src/clock.come_to_rest
  only site/src/clock may use site/src/grips.end_week, site/src/grips.release_all, site/src/on_show.count_leap, site/src/syncing.save_week

ui site/
