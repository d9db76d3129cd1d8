test "a fact can be set and cleared without touching the others" {
  both = with_marks(nothing_true, [yes(0), yes(9)])
  expect meets(both, [yes(0), no(1), yes(9)])
  expect meets(with_marks(both, [no(0)]), [no(0), yes(9)])
}

test "every requirement has to be met" {
  expect meets(nothing_true, [])
  expect not meets(with_marks(nothing_true, [yes(2)]), [yes(2), yes(3)])
}

test "a fact has one mark at most" {
  var marks: List<Mark> = [yes(3)]
  set_mark(edit marks, 1, true)
  set_mark(edit marks, 3, false)
  expect marks == [yes(1), no(3)]
  set_mark(edit marks, 1, none)
  expect marked(marks, 1) is none and marked(marks, 3) == false
}
