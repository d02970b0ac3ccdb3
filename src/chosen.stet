// Writes the artist's plan out again, with the chosen bowls marked always and the others never.
import json
import ./plan { Mark }
import ./selection { Selection }

// `plan_text` has to be the plan that the selection was made from. This edits her own JSON, since a
// Plan doesn't remember how she spelled a pitch or which fields she left out.
pub fn marked_plan(plan_text: Str, selection: Selection) -> Text uses nothing {
  var tree = json.parse(plan_text).tree() catch _ { panic("the plan has been read once already") }
  for at, is_chosen in selection.is_chosen {
    mark: Mark = if is_chosen { :always } else { :never }
    is_marked = tree.put_at(["bowls", "{at}", "float"], json.from_text(mark.name))
    if not is_marked { panic("a selection has a flag for each bowl in the plan") }
  }

  "{json.pretty(tree.json())}\n"
}
