// The two bowls that meet in a collision, and how their pitches go together.
import ./contacts { Contact }
import ./harmony { Interval, Percent }
import ./plan { Bowl, Wish }

pub data Meeting { first: read Bowl, second: read Bowl }

// `afloat` is the bowls that the contact's pair has positions in.
pub fn Meeting.of(contact: Contact, afloat: [Bowl]) -> Meeting {
  Meeting { first: afloat[contact.pair.first], second: afloat[contact.pair.second] }
}

// The nearest interval, however far out of tune it is.
pub fn Meeting.interval(self) -> Interval {
  (interval, _) = harmony.nearest_interval(@first.pitch, @second.pitch)
  interval
}

// How well the two pitches suit the wish, which does count their tuning.
pub fn Meeting.fit(self, wish: Wish) -> Percent {
  harmony.fit(@first.pitch, @second.pitch, wish.intervals)
}
