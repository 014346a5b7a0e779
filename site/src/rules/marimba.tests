// How strongly one frequency sounds in these samples.
fn strength(samples: [F32], hertz: F64, rate: F64) -> F64 {
  var along = 0.0, across = 0.0
  for at, sample in samples {
    angle = tau * hertz * F64(at) / rate
    along += F64(sample) * angle.cos()
    across += F64(sample) * angle.sin()
  }

  (along * along + across * across).sqrt()
}

fn peak(samples: [F32]) -> F64 { samples.map(sample => F64(sample).abs()).max() else 0.0 }

test "a ringing bar is in tune, at any sample rate" {
  rate = each(22_050.0, 48_000.0)
  (pitch, hertz) = each((57, 220.0), (60, 261.63), (81, 880.0))
  samples = samples_of(:ring(pitch), rate)
  for semitone_off in [hertz * 0.944, hertz * 1.059] {
    expect strength(samples, hertz, rate) > 10.0 * strength(samples, semitone_off, rate)
  }
}

test "a ringing bar is still sounding long after a dull one has died" {
  pitch = each(58, 70, 86)
  expect peak(samples_of(:ring(pitch), 48_000.0)[12_000..]) > 0.1
  expect samples_of(:thud(pitch), 48_000.0).size < 12_000
}

test "every sound can be heard, doesn't clip, and starts and ends in silence" {
  sound = each(Sound.ring(45), Sound.ring(90), Sound.thud(58), Sound.thud(88), Sound.tick)
  samples = samples_of(sound, 44_100.0)
  expect 0.1 < peak(samples) < 1.0
  expect samples.first() == 0.0 and samples.last() == 0.0
}

// This note's highest overtone is 14,652 Hz, which would fold back to 7,398 Hz at this rate.
test "an overtone that's too high for the sample rate is left out" {
  samples = samples_of(:ring(90), 22_050.0)
  expect strength(samples, 22_050.0 - hertz_of(90) * 9.9, 22_050.0) < 2.0
}
