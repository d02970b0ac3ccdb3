// Suggests selections that are worth a trial. These are only guesses, and the trials judge them.
import random
import ./harmony
import ./plan { Mark, Plan }
import ./selection { Selection, follows_marks }

// How much of the water the bowls may cover, in billionths. Any disks with half of a circle's area
// fit in it, and many more than that would jam.
const max_cover = 500_000_000

// After this many repeats in a row, there's taken to be nothing new left to suggest.
const max_attempts = 2000

// Every selection starts from `required`, which has just the always bowls. `usable` has the
// unmarked bowls that there's room for in some selection.
pub type Proposer {
  pub readonly plan: read Plan,
  required: Draft,
  usable: List<Size>,
  proposed: Set<Selection>,
  rng: random.Rng,
}
  claim follows_marks(@required.is_chosen, @plan.bowls)
  claim every at in @usable { at < @plan.bowls.size and @plan.bowls[at].float is none }
  claim every method { identical(@plan, old @plan) }

// A selection that's being built. `affinity` is each bowl's total fit with those that are chosen.
type Draft { is_chosen: List<Bool>, size: Int, cover: Int, affinity: List<Int> }

// This is a whole number, so that taking a bowl out exactly undoes putting it in.
fn cover_of(plan: Plan, at: Size) -> Int {
  share = (plan.bowls[at].radius() / plan.pool.radius()).powi(2)
  (share * 1e9).to_int() else panic("sizes have ranges")
}

fn positions_marked(plan: Plan, mark: Mark?) -> List<Size> {
  List.filled_by(plan.bowls.size, at => Size(at)).filter(at => plan.bowls[at].float == mark)
}

pub fn always_bowls_fit(plan: Plan) -> Bool {
  positions_marked(plan, :always).sum(at => cover_of(plan, at)) <= max_cover
}

// Returns none unless her marks allow a selection of two or more bowls that can float together.
// Otherwise its first proposal is never none. Always bowls that don't fit are the caller's to
// refuse.
pub fn Proposer.new(plan: Plan, seed: Int) -> Proposer? {
  proved require always_bowls_fit(plan)

  claim if result is some(proposer) { identical(proposer.plan, plan) }

  required = Draft.of_always_bowls(plan)
  unmarked = positions_marked(plan, none)

  // With no always bowl for company, a bowl has to leave room for the smallest.
  var room = max_cover - required.cover
  if required.size == 0 { room -= try unmarked.map(at => cover_of(plan, at)).min() }

  usable = unmarked.filter(at => cover_of(plan, at) <= room)
  if required.size + usable.size < 2 { return none }
  Proposer { plan, required, usable, proposed: Set(), rng: random.stream(seed, 1) }
}

fn Proposer.fewest_bowls(self) -> Int { max(@required.size, 2) }

fn Proposer.most_bowls(self) -> Int { @required.size + @usable.size }

// Starts from the always bowls. A `fullness` of 0 aims for the fewest bowls, and 1 for the most.
pub fn Proposer.fresh(edit self, fullness: F64) -> Selection? {
  claim if result is some(selection) { follows_marks(selection.is_chosen, @plan.bowls) }

  fewest = F64(@fewest_bowls())
  size = fewest * (F64(@most_bowls()) / fewest).pow(fullness)
  @first_new(Selection { is_chosen: @required.is_chosen }, size)
}

// Varies a selection that should chime `shortfall` times as often as it did.
pub fn Proposer.vary(edit self, parent: Selection, shortfall: F64) -> Selection? {
  claim if result is some(selection) { follows_marks(selection.is_chosen, @plan.bowls) }

  // Collisions go up with the number of pairs, which is about the square of the number of bowls.
  size = F64(parent.size()) * shortfall.sqrt() * (0.1 * @rng.normal()).exp()
  @first_new(parent, size)
}

// Each attempt strays further from the parent, the size and the harmony, until it's all chance.
fn Proposer.first_new(edit self, parent: Selection, size: F64) -> Selection? {
  for attempt in 0..max_attempts {
    wildness = min(F64(attempt) / 50.0, 1.0)
    target = if @rng.chance(wildness) {
      @rng.between(@fewest_bowls(), @most_bowls())
    } else {
      size.round().to_int_clamped(@fewest_bowls(), @most_bowls())
    }

    selection = @rebuild(parent, target, wildness)
    if not @proposed.has(selection) {
      @proposed.add(selection)
      return selection
    }
  }

  none
}

// Drops some of the parent's unmarked bowls, those that clash first, and then adds those that
// blend.
fn Proposer.rebuild(edit self, parent: Selection, size: Int, wildness: F64) -> Selection {
  claim follows_marks(result.is_chosen, @plan.bowls)

  var draft = copy @required
  for at in @usable {
    if parent.is_chosen[at] { draft.toggle(@plan, at) }
  }

  most_kept = min(draft.size, size) - @required.size
  most_dropped = ((0.3 + 0.7 * wildness) * F64(most_kept)).ceil().to_int_clamped(0, most_kept)
  kept = @required.size + most_kept - @rng.between(0, most_dropped)
  while draft.size > kept {
    chosen = @usable.filter(at => draft.is_chosen[at])
    clashing =
      @pick(chosen, draft, -1.0, wildness) else panic("a draft has as many bowls as its size")
    draft.toggle(@plan, clashing)
  }

  while draft.size < size {
    spare = @usable.filter(
      at => not draft.is_chosen[at] and draft.cover + cover_of(@plan, at) <= max_cover
    )
    blending = @pick(spare, draft, 1.0, wildness) else break
    draft.toggle(@plan, blending)
  }

  Selection { is_chosen: draft.is_chosen }
}

// Leans toward the candidate that blends best if `sign` is 1, and worst if it's -1.
fn Proposer.pick(edit self, candidates: [Size], draft: Draft, sign: F64, wildness: F64) -> Size? {
  appeals = candidates.map(at => {
    blend = F64(draft.affinity[at]) / F64(100 * max(draft.size, 1))
    sign * blend * (1.0 - wildness) + 0.25 * @rng.float()
  })

  candidates[try appeals.find_max_by(appeal => appeal)]
}

fn Draft.of_always_bowls(plan: Plan) -> Draft {
  claim follows_marks(result.is_chosen, plan.bowls)

  owned = plan.bowls.size
  var draft = Draft {
    is_chosen: List.filled(owned, false),
    size: 0,
    cover: 0,
    affinity: List.filled(owned, 0),
  }

  for at, bowl in plan.bowls {
    if bowl.float == :always { draft.toggle(plan, at) }
  }

  draft
}

fn Draft.toggle(edit self, plan: Plan, at: Size) {
  change = if @is_chosen[at] { -1 } else { 1 }
  @is_chosen[at] = not @is_chosen[at]
  @size += change
  @cover += change * cover_of(plan, at)
  for other, bowl in plan.bowls {
    if other == at { continue }
    @affinity[other] += change * harmony.fit(bowl.pitch, plan.bowls[at].pitch, plan.wish.intervals)
  }
}
