import ./draft { ending, jump, line, reply, rows_of, scene }

fn outline() -> List<Row> {
  rows_of([
    scene("Gate", [
      reply("Knock", inside: [line("Guard", "Who's there?"), jump("Yard")]),
      ending(),
    ]),
    scene("Yard", [ending()]),
  ])
}

test "a row's relatives are found from the depths" {
  rows = outline()
  expect List.filled_by(7, at => branch_end(rows, at)) == [5, 4, 3, 4, 5, 7, 7]
  expect List.filled_by(7, at => parent_of(rows, at)) == [none, 0, 1, 1, 0, none, 5]
  expect List.filled_by(7, at => next_sibling(rows, at)) == [5, 4, 3, none, none, none, none]
  expect List.filled_by(7, at => previous_sibling(rows, at)) == [none, none, none, 2, 1, 0, none]
  expect List.filled_by(7, at => scene_of(rows, at)) == [0, 0, 0, 0, 0, 5, 5]
  expect rows[3].content.target == RowId { number: 6 }
}

expect is_well_nested([]) and is_well_nested(outline())

test "a nested scene, a loose line, a skipped level and a row under a jump don't fit" {
  var rows = outline()
  (at, depth) = each((5, 1), (4, 0), (2, 3), (4, 3))
  rows[at].depth = depth
  expect not is_well_nested(rows)
}
