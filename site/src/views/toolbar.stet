// The buttons beside the title.
import icons { Icon }
import ../clock
import ../sound
import ../on_show
import ../preferences
import ../starting

pub view Toolbar() {
  <div class="tools">
    <Tool
      name="Sound"
      icon={if sound.is_on { icons.volume_2 } else { icons.volume_x }}
      aria-pressed={sound.is_on}
      on.click={sound.toggle()}
    />
    <Tool
      name="Villagers' view"
      icon={icons.eye}
      aria-pressed={preferences.is_villagers_view}
      on.click={preferences.toggle_view()}
    />
    <Tool
      name={if clock.phase == :paused { "Resume" } else { "Pause" }}
      icon={if clock.phase == :paused { icons.play } else { icons.pause }}
      data-tip-keys="P"
      disabled={clock.phase is :waiting | :ended or on_show.is_from_logbook}
      on.click={clock.toggle_pause()}
    />
    <Tool
      name="Start over"
      icon={icons.rotate_ccw}
      disabled={clock.phase == :waiting or on_show.is_from_logbook}
      on.click={starting.start(none)}
    />
  </div>
}

view Tool(name: Str, icon: icons.Drawing, ...button) {
  <button class="ghost icon" aria-label={name} data-tip={name} ...><Icon name={icon}/></button>
}
