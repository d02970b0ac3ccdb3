// A take is one drift of a selection. Keeping every take's log could take gigabytes, so this is
// what's kept in its place.
import ./contacts { Contact }
import ./harmony
import ./plan { Bowl, Wish }

// `fit_percents` adds up how well each chime's two pitches suit the wish.
pub data Take { seed: Int, chimes: Size, fit_percents: Int }

pub fn Take.of(log: [Contact], seed: Int, bowls: [Bowl], wish: Wish) -> Take {
  claim result.seed == seed and result.chimes == log.size

  fit_percents = log.sum(contact => {
    harmony.fit(bowls[contact.pair.first].pitch, bowls[contact.pair.second].pitch, wish.intervals)
  })

  Take { seed, chimes: log.size, fit_percents }
}
