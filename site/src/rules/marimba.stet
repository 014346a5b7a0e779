// Synthesizes each sound, a sample at a time. A bar's note is a few sine waves that die away at
// their own rates, with a short knock of noise for the ball.
import math { tau }
import random
import ./music { Sound }

// One way that a bar vibrates. It takes `decay` seconds to fade to about a third.
data Mode { hertz: F64, level: F64, decay: F64 }

pub fn hertz_of(pitch: Int) -> F64 { 440.0 * 2.0.pow(F64(pitch - 69) / 12.0) }

fn modes_of(sound: Sound) -> List<Mode> {
  match sound {
    :ring(pitch) => ringing(hertz_of(pitch))
    :thud(pitch) => damped(hertz_of(pitch))
    :tick => [
      Mode { hertz: 820.0, level: 0.16, decay: 0.012 },
      Mode { hertz: 1930.0, level: 0.07, decay: 0.006 },
    ]
  }
}

// A marimba's bars are carved so that their overtones are near 4 and 10 times the note. The second
// mode is the resonating tube, which is a shade off and so makes the note shimmer.
fn ringing(hertz: F64) -> List<Mode> {
  decay = 0.38 * (262.0 / hertz).pow(0.35)
  [
    Mode { hertz, level: 0.42, decay },
    Mode { hertz: hertz * 1.002, level: 0.12, decay: decay * 1.3 },
    Mode { hertz: hertz * 3.99, level: 0.17, decay: decay * 0.25 },
    Mode { hertz: hertz * 9.9, level: 0.05, decay: decay * 0.07 },
  ]
}

// A cracked bar is low, out of tune with itself, and over at once.
fn damped(hertz: F64) -> List<Mode> {
  low = 170.0 * (hertz / 262.0).pow(0.35)
  [
    Mode { hertz: low, level: 0.42, decay: 0.035 },
    Mode { hertz: low * 1.47, level: 0.26, decay: 0.025 },
    Mode { hertz: low * 2.31, level: 0.16, decay: 0.016 },
  ]
}

pub fn samples_of(sound: Sound, rate: F64) -> List<F32> {
  modes = modes_of(sound).filter(mode => mode.hertz < rate / 2.0)
  seconds = 6.0 * (modes.map(mode => mode.decay).max() else 0.01)
  var wave = knock(sample_count(seconds, rate), rate)
  for mode in modes { mode.add_to(edit wave, rate) }

  // Both ends are eased, since a sudden start or stop would click.
  ramp = 0.0015 * rate
  List.filled_by(wave.size, at => {
    F32(wave[at] * min(1.0, F64(min(at, wave.size - 1 - at)) / ramp))
  })
}

fn sample_count(seconds: F64, rate: F64) -> Size { (seconds * rate).to_int_clamped(1, 2_000_000) }

// Each sample of a fading sine follows from the two before it, which is far quicker than calling
// sin.
fn Mode.add_to(self, edit wave: [F64], rate: F64) {
  angle = tau * @hertz / rate
  fade = (-1.0 / (@decay * rate)).exp()
  pull = 2.0 * fade * angle.cos()
  var current = 0.0, next = @level * fade * angle.sin()
  for edit sample in wave {
    sample += current
    after = pull * next - fade * fade * current
    current = next
    next = after
  }
}

fn knock(count: Size, rate: F64) -> List<F64> {
  fading_noise(count, level: 0.3, fade: (-1.0 / (0.004 * rate)).exp(), seed: 1)
}

// The forest's answer to a single click, for a convolver. Each ear gets its own seed.
pub fn echo(seed: Int, rate: F64) -> List<F32> {
  fade = (-1.0 / (0.3 * rate)).exp()
  fading_noise(sample_count(1.8, rate), level: 1.0, fade: fade, seed: seed)
    .map(sample => F32(sample))
}

// The noise is smoothed, to take off its hiss.
fn fading_noise(count: Size, level: F64 = 1.0, fade: F64 = 1.0, seed: Int = 0) -> List<F64> {
  var rng = random.new(seed), smoothed = 0.0, loudness = level
  List.filled_by(count, _ => {
    smoothed += (rng.float() * 2.0 - 1.0 - smoothed) * 0.25
    loudness *= fade
    smoothed * loudness
  })
}
