// A bowl's pitch, written as a note ("F#4"), a note that's off by some cents ("Bb4-12") or a
// frequency ("523.3 Hz").

// Cents above C-1, which is MIDI's note 0. The range is C0 to B9, roughly all that can be heard.
pub type Cents = Int where 1200 <= it <= 13_100

pub data Pitch { cents: Cents }

const a4_cents = 6900
const a4_hertz = 440.0
const note_names: List<Text> = ["C", "C#", "D", "D#", "E", "F", "F#", "G", "G#", "A", "A#", "B"]

pub fn Pitch.hertz(self) -> F64 { a4_hertz * (F64(@cents - a4_cents) / 1200.0).exp2() }

pub Pitch is Shown, FromText {
  misfit = "must be a pitch from C0 to B9, such as F#4, Bb4-12 or 523.3 Hz"

  // Names the nearest note, and how far from it the pitch is.
  fn text(self) -> Text {
    semitones = (@cents + 50) / 100
    note = "{note_names[semitones % 12]}{semitones / 12 - 1}"
    offset = @cents - semitones * 100
    if offset == 0 { note } else if offset > 0 { "{note}+{offset}" } else { "{note}{offset}" }
  }

  fn read(text: Str) -> Pitch? {
    cents = if text.strip_suffix("Hz") is some(number) {
      read_hertz(number)
    } else {
      read_note(text)
    }

    Pitch { cents: try Cents.of(try cents) }
  }
}

fn read_hertz(number: Str) -> Int? {
  hertz = try number.trim().to_float()
  (F64(a4_cents) + 1200.0 * (hertz / a4_hertz).log2()).round().to_int()
}

fn read_note(text: Str) -> Int? {
  letter = try note_names.find_where(name => name.bytes == text.first_bytes(1).bytes)
  (accidental, rest) = match text.get(1) {
    some('#') => (1, text.bytes[2..])
    some('b') => (-1, text.bytes[2..])
    else => (0, text.bytes[1..])
  }

  octave = Int(try (try rest.first()).to_digit(10))
  ((octave + 1) * 12 + letter + accidental) * 100 + try read_offset(rest[1..])
}

fn read_offset(text: [u8]) -> Int? {
  if text.is_empty() { return 0 }
  if text[0] is not '+' | '-' { return none }
  offset = try text.to_int()
  if -100 < offset < 100 { offset } else { none }
}
