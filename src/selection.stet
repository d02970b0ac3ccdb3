// A choice among the bowls that the artist owns.
import ./plan { Bowl, has_distinct_names }

// There's one flag for each bowl in the plan, so no selection can name a bowl twice.
pub data Selection { is_chosen: List<Bool> }

pub fn Selection.size(self) -> Size { @is_chosen.count(is_chosen => is_chosen) }

pub spec fn are_among(bowls: [Bowl], owned: [Bowl]) -> Bool {
  every bowl in bowls {
    any other in owned { identical(bowl, other) }
  }
}

// Whether the flags take in all of her always bowls, and none of her never bowls.
pub spec fn follows_marks(is_chosen: [Bool], owned: [Bowl]) -> Bool {
  is_chosen.size == owned.size and every at, bowl in owned {
    if bowl.float is some(mark) { is_chosen[at] == (mark is :always) }
  }
}

// Returns the chosen bowls, in the plan's order.
pub fn Selection.bowls(self, owned: [Bowl]) -> List<Bowl> {
  require @is_chosen.size == owned.size

  claim result.size == @size()
  claim are_among(result, owned)
  claim if has_distinct_names(owned) { has_distinct_names(result) }

  var bowls = List<Bowl>()
  for at, bowl in owned {
    if @is_chosen[at] { bowls.push(bowl) }
  }

  bowls
}
