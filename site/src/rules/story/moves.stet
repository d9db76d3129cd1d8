// Moving a branch, and the geometry of where it lands.
part of story

// Moves the branch at `from` to a place, which is counted with the branch still where it was.
// Returns false if it can't go there.
pub fn Story.move(edit self, from: Size, to: Place) -> Bool {
  require from < @rows.size and to.at <= @rows.size

  // No row is lost or added, and each keeps its identifier along with all that it says.
  claim @rows.size == old @rows.size
  claim every before in old @rows {
    any after in @rows { is_same_row(before, after) }
  }

  // The branch lands in one piece where it was meant to, and all else stays as it was.
  claim result == can_move(old @rows, from, to)
  claim if result { is_moved(old @rows, @rows, from, to) } else { identical(self, old self) }
  claim self == Story { ..old self, rows: @rows }

  end = branch_end(@rows, from)
  if from < to.at < end { return false }
  nested = at_depth(@rows, from, to.depth)
  rows = if to.at <= from {
    swap_runs(nested, to.at, from, end)
  } else {
    swap_runs(nested, from, end, to.at)
  }

  below = if to.at <= from { to.at + (end - from) } else { to.at }
  if not is_well_nested(rows) or would_adopt(rows, below, to.depth) { return false }
  @rows = rows
  true
}

// Indents or outdents the branch at `top`.
fn at_depth(rows: [Row], top: Size, depth: Size) -> List<Row> {
  require top < rows.size
  claim result.size == rows.size and every at, row in result { is_same_row(rows[at], row) }

  var nested: List<Row> = rows
  for at in top..branch_end(rows, top) {
    nested[at].depth = rows[at].depth - rows[top].depth + depth
  }

  nested
}

// Swaps the two runs of rows that meet at `middle`.
fn swap_runs(rows: [Row], start: Size, middle: Size, end: Size) -> List<Row> {
  require start <= middle <= end <= rows.size
  claim if has_unique_ids(rows) { has_unique_ids(result) }

  rows[..start] + rows[middle..end] + rows[start..middle] + rows[end..]
}

// The gap that a move aims at, counted with the branch taken out.
pub spec fn landing(rows: [Row], from: Size, to: Place) -> Int {
  require from < rows.size

  if to.at <= from { to.at } else { to.at - (branch_end(rows, from) - from) }
}

pub spec fn can_move(rows: [Row], from: Size, to: Place) -> Bool {
  require from < rows.size

  not from < to.at < branch_end(rows, from)
    and is_opening(without_branch(rows, from), landing(rows, from, to), to.depth, rows[from].kind)
}

spec fn is_moved(before: [Row], after: [Row], from: Size, to: Place) -> Bool {
  require from < before.size

  top = landing(before, from, to)
  count = branch_end(before, from) - from
  0 <= top <= after.size - count
    and after[..top] + after[top + count..] == without_branch(before, from)
    and every offset in 0..count {
      is_same_row(before[from + offset], after[top + offset])
        and after[top + offset].depth - to.depth == before[from + offset].depth - before[from].depth
    }
}

spec fn is_same_row(a: Row, b: Row) -> Bool {
  a.id == b.id and a.kind == b.kind and a.content == b.content
}
