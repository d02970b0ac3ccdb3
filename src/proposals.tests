import ./samples { bowl, chromatic_bowls, marked, plan_with }

// Asks for selections until there are no more, by both ways of making them.
fn every_proposal(plan: Plan, seed: Int) -> List<Selection> {
  if not always_bowls_fit(plan) { return [] }
  var proposer = Proposer.new(plan, seed) else return []
  var all: List<Selection> = [proposer.fresh(0.5) else panic("there's always a first")]
  while proposer.vary(all[0], 1.0) is some(selection) { all.push(selection) }
  all
}

fn fits_in_half_the_pool(plan: Plan, selection: Selection) -> Bool {
  selection.bowls(plan.bowls).sum(each => each.diameter_cm * each.diameter_cm) <= 5000.0001
}

// Checks the proposals against every subset of the bowls, which are each a size and a mark.
fn expect_each_allowed_set_once(bowls: [(u8, Mark?)], seed: Int) {
  plan = plan_with(bowls.map(((size, mark)) => marked(bowl("A4", 4.0 + F64(size) / 4.0), mark)))
  expected = List
    .filled_by(1 << bowls.size, mask => Selection {
      is_chosen: List.filled_by(bowls.size, at => ((mask >> at) & 1) == 1),
    })
    .filter(selection => selection.size() >= 2 and fits_in_half_the_pool(plan, selection))
    .filter(selection => {
      floated = selection.bowls(plan.bowls).map(each => each.float)
      not floated.has(:never)
        and floated.count(mark => mark == :always) == bowls.count(each => each.1 == :always)
    })

  proposed = every_proposal(plan, seed)
  expect proposed.size == expected.size and Set.of(proposed) == Set.of(expected)
}

// Bowls that are drawn with marks are seldom all unmarked, so that case has a test of its own.
test "of a few unmarked bowls, each set of two or more that fits is proposed once" (
  sizes: [u8; 4],
  seed: Int,
) {
  expect_each_allowed_set_once(sizes.map(size => (size, none)), seed)
}

test "of a few marked bowls, each set that fits and follows the marks is proposed once" (
  bowls: [(u8, Mark?); 5],
  seed: Int,
) {
  expect_each_allowed_set_once(bowls, seed)
}

test "always bowls may cover exactly half of the pool" {
  half = [marked(bowl("A4", 50.0), :always), marked(bowl("B4", 50.0), :always)]
  expect every_proposal(plan_with([bowl("C4", 4.0)] + half), 1)
    == [Selection { is_chosen: [false, true, true] }]
  expect not always_bowls_fit(plan_with([marked(bowl("C4", 4.0), :always)] + half))
}

test "a never bowl doesn't count as company for a large one" {
  bowls = [marked(bowl("C4", 4.0), :never), bowl("A4", 50.0), bowl("B4", 51.0)]
  expect Proposer.new(plan_with(bowls), 1) is none
}

test "there's nothing to propose unless two bowls fit" {
  expect Proposer.new(plan_with([]), 1) is none
  expect Proposer.new(plan_with([bowl("A4")]), 1) is none
  expect Proposer.new(plan_with([bowl("A4", 50.0), bowl("B4", 51.0)]), 1) is none
  expect Proposer.new(plan_with([bowl("A4", 50.0), bowl("B4", 50.0)]), 1) is not none
}

test "a fresh selection follows the wish's harmony" {
  plan = plan_with(chromatic_bowls())
  var proposer = Proposer.new(plan, each(0..20)) else panic("they fit")
  bowls = (proposer.fresh(0.15) else panic("it's the first")).bowls(plan.bowls)
  expect bowls.size == 3
  for at, a in bowls {
    expect bowls[..at].all(b => harmony.fit(a.pitch, b.pitch, harmony.consonances) == 100)
  }
}

test "a selection grows if it chimed too seldom, and shrinks if too often" {
  plan = plan_with(chromatic_bowls())
  var proposer = Proposer.new(plan, each(0..20)) else panic("they fit")
  parent = Selection { is_chosen: List.filled_by(24, at => at < 10) }
  expect (proposer.vary(parent, 4.0) else parent).size() > 13
  expect (proposer.vary(parent, 0.25) else parent).size() < 8
}
