// The engine's hum, and a few notes for each thing that happens.
import browser
import storage
import ./clock
import ./current
import ./rules/ship { max_thrust }
import ./rules/spills { Event }

data Band { context: AudioContext, hum: OscillatorNode, hum_volume: GainNode }

// A browser allows sound only after a press, so this is made once the voyage is under way.
var band: Band? = none
var entries_heard = 0

live choice = storage.slot("sound", false)
pub live is_on = @choice.value
live is_audible = @is_on and clock.phase == :flying and not clock.is_hurrying
live power = if @is_audible { F64(current.voyage.ship.tilt()) / F64(max_thrust) } else { 0.0 }
live entry_count = current.voyage.entries.size

pub fn toggle() { @choice.set(not @is_on) }

// Good news rises and bad news falls. The notes are in hertz.
fn tune_for(event: Event) -> List<F64> {
  match event {
    :harvest_saved => [392.0, 523.25]
    :house_built(_) => [523.25, 659.25, 783.99, 1046.5]
    :spill(:cake, _, _) => [311.13, 293.66, 277.18, 196.0]
    :spill(:apples, _, _) => [349.23, 293.66, 329.63, 246.94, 261.63, 196.0]
    :spill(:kitchen, _, _) => [2093.0, 1479.98, 1760.0]
    :spill(:pond, _, _) => [220.0, 164.81, 130.81]
  }
}

fn start_band() {
  if @band is not none or not window.supports("AudioContext") { return }
  context = AudioContext()
  hum = OscillatorNode(context, frequency: 40, type: :sawtooth)
  muffler = BiquadFilterNode(context, frequency: 220, type: :lowpass)
  hum_volume = GainNode(context, gain: 0)
  hum.connect(muffler)
  muffler.connect(hum_volume)
  hum_volume.connect(context.destination)
  hum.start()
  @band = Band { context, hum, hum_volume }
}

fn play_tune(context: AudioContext, notes: [F64]) {
  // A band that's asleep has a stopped clock, and would save the notes up for when it wakes.
  if context.state != :running { return }
  for index, frequency in notes {
    start = context.current_time + 0.07 * F64(index)
    tone = OscillatorNode(context, frequency: frequency, type: :triangle)
    volume = GainNode(context, gain: 0)
    volume.gain.set_value_at_time(0.07, start)
    volume.gain.exponential_ramp_to_value_at_time(0.001, start + 0.5)
    tone.connect(volume)
    volume.connect(context.destination)
    tone.start(start)
    tone.stop(start + 0.5)
  }
}

task follow_engine {
  restart on @power, @is_audible

  if @is_audible { start_band() }
  playing = @band else return
  now = playing.context.current_time
  playing.hum.frequency.set_target_at_time(40.0 + 36.0 * @power, now, 0.06)
  playing.hum_volume.gain.set_target_at_time(0.14 * @power.sqrt(), now, 0.06)

  // A first touch only counts as a press once the finger lifts, so the band may have started
  // asleep.
  if @is_audible and playing.context.state != :running {
    await playing.context.resume() catch BrowserError(_) { return }
  }
}

task follow_chronicle {
  restart on @entry_count

  if @is_audible and @band is some(playing) {
    for entry in current.voyage.entries[min(@entries_heard, @entry_count)..] {
      play_tune(playing.context, tune_for(entry.event))
    }
  }

  @entries_heard = @entry_count
}
