// The log of the contacts, as CSV with a row for each chime.
import csv
import ./contacts { Contact }
import ./meeting { Meeting }
import ./plan { Bowl }
import ./timing { sample_rate }

const columns: List<Text> = [
  "sample", "seconds", "first_bowl", "first_pitch", "second_bowl", "second_pitch", "interval",
  "speed_mm_s", "x_m", "y_m",
]

pub fn write<E>(bowls: [Bowl], log: [Contact], add: fn([u8]) fails E) uses nothing {
  // The only free text is the names that she gave her own bowls, so they're written as they are.
  var out = csv.Writer.for_programs(',', line_ending: :lf)
  out.write_row(columns)
  add(out.take_text())
  for contact in log {
    out.write_row(row(bowls, contact))
    add(out.take_text())
  }
}

fn row(bowls: [Bowl], contact: Contact) -> List<Text> {
  met = Meeting.of(contact, bowls)
  [
    "{contact.sample}",
    (F64(contact.sample) / F64(sample_rate)).to_fixed(3),
    met.first.name,
    "{met.first.pitch}",
    met.second.name,
    "{met.second.pitch}",
    met.interval().name,
    thousandths(contact.speed_um_s),
    thousandths(contact.x_mm),
    thousandths(contact.y_mm),
  ]
}

fn thousandths(count: Int) -> Text { (F64(count) / 1000.0).to_fixed(3) }
