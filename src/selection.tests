import ./samples { bowl }

test "the flags pick the bowls" {
  selection = Selection { is_chosen: [true, false, true] }
  expect selection.bowls([bowl("C4"), bowl("D4"), bowl("E4")]).map(each => each.name)
    == ["C4", "E4"]
}
