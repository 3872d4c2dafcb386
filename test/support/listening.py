"""What the page sounds like, and checks of it. Begin the first script with LISTEN."""

# `loudest` and `shrillest` are the most that's been heard, in all and above the engine's hum.
LISTEN = """
{
  const connect = AudioNode.prototype.connect;
  let ear;
  AudioNode.prototype.connect = function (to) {
    if (to === this.context.destination) {
      connect.call(this, ear ??= new AnalyserNode(this.context, {smoothingTimeConstant: 0}));
    }
    return connect.call(this, to);
  };

  window.loudness = () => {
    const wave = new Float32Array(2048);
    ear?.getFloatTimeDomainData(wave);
    return Math.max(...wave.map(Math.abs));
  };

  window.loudest = 0;
  window.shrillest = -Infinity;
  setInterval(() => {
    if (!ear) return;
    const decibels = new Float32Array(1024);
    ear.getFloatFrequencyData(decibels);
    shrillest = Math.max(shrillest, ...decibels.slice(1400 / ear.context.sampleRate * 2048));
    loudest = Math.max(loudest, loudness());
  }, 10);
}
"""

SOUND_LEFT_ON = "localStorage.setItem('sound', 'true');"

# The hum is muffled, so above 1,400 Hz only a tune is louder than this many decibels.
HAS_HEARD_TUNE = "shrillest > -72"


def expect_hum(tab, when):
    tab.wait_until("loudness() > 0.01", f"The engine is silent {when}.", seconds=10)


def expect_tune(tab, when):
    tab.wait_until(HAS_HEARD_TUNE, f"No tune is played {when}.", seconds=10)
