import ./pitch { Pitch }
import ./samples { bowl, strength }

fn timed_a4() -> Voice { Voice.of(Bowl { ..bowl("A4"), ring_seconds: 1.0 }) }

// A twentieth of a second of the ring, from some time after the knock.
fn excerpt(voice: Voice, speed: F64, age: Size) -> List<F64> {
  var sound = List.filled(2400, 0.0)
  voice.ring(speed, age, edit sound)
  sound
}

fn first_overtone_share(voice: Voice, sound: [F64]) -> F64 {
  strength(sound, voice.tones[2].turn * 48_000.0 / tau) / strength(sound, 440.0)
}

test "a bowl rings at its pitch" {
  sound = excerpt(timed_a4(), 0.05, 0)
  expect strength(sound, 440.0) > 2.0 * strength(sound, each(415.3, 466.2, 220.0, 880.0))
}

test "the ring falls by about 60 dB in its time, and the overtones go first" {
  voice = timed_a4()
  early = excerpt(voice, 0.05, 0)
  fall = strength(excerpt(voice, 0.05, 48_000), 440.0) / strength(early, 440.0)
  expect 0.0005 < fall < 0.0011
  expect first_overtone_share(voice, early) > 0.3
  expect first_overtone_share(voice, excerpt(voice, 0.05, 24_000)) < 0.03
}

test "a harder knock is louder and brighter" {
  voice = timed_a4()
  (soft, hard) = (excerpt(voice, 0.005, 0), excerpt(voice, 0.2, 0))
  expect strength(hard, 440.0) > 10.0 * strength(soft, 440.0)
  expect first_overtone_share(voice, hard) > 2.0 * first_overtone_share(voice, soft)
}

test "any bowl sounds from the knock on, and has faded away by the end" (pitch: Pitch) {
  voice = Voice.of(Bowl { name: "any", diameter_cm: 20.0, pitch, ring_seconds: none })
  expect voice.tones.all(tone => tone.turn < tau / 2.0 and tone.length <= voice.length())
  expect excerpt(voice, 0.05, 0)[0] > 0.0

  loudness = voice.tones[0].level_at(0.05)
  expect excerpt(voice, 0.05, voice.length() - 100).all(value => value.abs() < loudness / 32_768.0)
}

test "in any bowl, each overtone fades faster than those below it, and none is cut off" (
  pitch: Pitch,
  ring_seconds: plan.RingSeconds?,
) {
  voice = Voice.of(Bowl { name: "any", diameter_cm: 20.0, pitch, ring_seconds })
  for tone in voice.tones {
    expect voice.tones.all(lower => lower.mode >= tone.mode or lower.decay < tone.decay)

    // By its end it's under half of a 16-bit step, even if it began as the loudest sample.
    expect 29_204.0 * (-tone.decay * F64(tone.length)).exp() < 0.5
    expect tone.length <= voice.length()
  }
}

test "of two bowls that she hasn't timed, the higher one fades first" {
  untimed = ["A3", "A4", "A5"].map(note => Voice.of(Bowl { ..bowl(note), ring_seconds: none }))
  expect untimed[0].length() > untimed[1].length() > untimed[2].length() > 48_000
}

test "the quick loop matches the formula" (pitch: Pitch, age: u16) {
  voice = Voice.of(Bowl { name: "any", diameter_cm: 20.0, pitch, ring_seconds: 1.0 })
  sound = excerpt(voice, 0.05, age)
  for at in 0..2400 by 109 {
    time = F64(Int(age) + at)
    expected = voice.tones
      .filter(tone => Int(age) + at < tone.length)
      .sum(
        tone => tone.level_at(0.05) * (-tone.decay * time).exp() * (tone.turn * (time + 1.0)).sin()
      )
    expect sound[at].is_near(expected, 1e-9)
  }
}
