import ./effects

// How strong one pitch is over a stretch of time.
pub fn strength(samples: [F32], pitch: F64, from: F64, to: F64) -> F64 {
  var sine = 0.0, cosine = 0.0
  for i in sample_count(from)..sample_count(to) {
    angle = tau * pitch * F64(i) / sample_rate
    sine += F64(samples[i]) * angle.sin()
    cosine += F64(samples[i]) * angle.cos()
  }

  sine.hypot(cosine)
}

test "the doorbell goes ding and then dong" {
  samples = render(effects.imitation(:doorbell))
  expect strength(samples, 659.0, 0.0, 0.3) > 10.0 * strength(samples, 523.0, 0.0, 0.3)
  expect strength(samples, 523.0, 0.6, 0.9) > 5.0 * strength(samples, 659.0, 0.6, 0.9)
}

test "the kettle's whistle rises" {
  samples = render(effects.imitation(:kettle))
  expect strength(samples, 1550.0, 0.25, 0.35) > 5.0 * strength(samples, 1860.0, 0.25, 0.35)
  expect strength(samples, 1860.0, 0.85, 0.95) > 5.0 * strength(samples, 1550.0, 0.85, 0.95)
}

test "every timbre is heard, starts on time, and neither clicks nor clips" {
  timbre = each(Timbre.bell, :whistle, :piano, :thud, :hiss, :voice(700.0, 1100.0))
  samples = render([Note { timbre, at: 0.1, seconds: 0.2, pitch: 440.0, volume: 3.0 }])
  expect samples.size == 9600 and samples[..3201].all(sample => sample == 0.0)
  expect samples.any(sample => sample > 0.3) and samples.all(sample => -1.0 < sample < 1.0)
  expect samples[9599].abs() < 0.01
}
