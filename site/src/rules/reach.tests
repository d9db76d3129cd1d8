import ./draft { ending, line, reply, rows_of, scene }
import ./examples { Seed, coin, grown_from, letter }
import ./facts { meets, with_marks, yes }
import ./rows { Row }
import ./wiring { flow_of }

test "sets of facts stay apart where branches meet" {
  reach = Reach(flow_of(rows_of([
    scene("Gate", [
      reply("Read", sets: [yes(letter)]),
      reply("Steal", sets: [yes(coin)]),
      ending(),
    ]),
  ])))
  expect reach.visits(3).map(visit => visit.facts) == [0b01, 0b10]
  expect reach.route_to(Visit { at: 3, facts: 0b10 }).map(visit => visit.at) == [0, 2, 3]
}

// A plain reading of an outline, which shares no code with the wiring. It reads down from `at`, and
// tries every reply. Replies at the depths in `answered` belong to menus that are over.
fn read_down(rows: [Row], at: Size, facts: FactSet, answered: [Size], edit seen: Set<Visit>) {
  row = rows.get(at) else return
  if row.kind == :scene { return }
  outer = answered.filter(depth => depth < row.depth)
  if row.kind == :reply and answered.has(row.depth) {
    return read_down(rows, skip(rows, at), facts, answered, edit seen)
  }

  if row.kind == :reply {
    return try_replies(rows, at, facts, outer + [row.depth], edit seen)
  }

  seen.add(Visit { at, facts })
  if not meets(facts, row.content.needs) {
    return read_down(rows, skip(rows, at), facts, outer, edit seen)
  }

  after = with_marks(facts, row.content.sets)
  if row.kind == :line { read_down(rows, at + 1, after, outer, edit seen) }
  for below in at..rows.size {
    if row.kind == :jump and rows[below].kind == :scene and row.content.target == rows[below].id {
      seen.add(Visit { at: below, facts: after })
      read_down(rows, below + 1, after, [], edit seen)
    }
  }
}

fn try_replies(rows: [Row], first: Size, facts: FactSet, answered: [Size], edit seen: Set<Visit>) {
  var at = first
  while rows.get(at) is some(row) and row.kind == :reply and row.depth == rows[first].depth {
    seen.add(Visit { at, facts })
    if meets(facts, row.content.needs) {
      read_down(rows, at + 1, with_marks(facts, row.content.sets), answered, edit seen)
    }

    at = skip(rows, at)
  }
}

fn skip(rows: [Row], at: Size) -> Size {
  var below = at + 1
  while below < rows.size and rows[below].depth > rows[at].depth { below += 1 }
  below
}

test "the search agrees with reading every route down the outline" (seeds: [Seed; 20]) {
  rows = grown_from(seeds).rows
  var seen = Set.of([start])
  read_down(rows, 1, start.facts, [], edit seen)
  reach = Reach(flow_of(rows))
  for at in 0..rows.size {
    expected = seen.keys().filter(visit => visit.at == at).map(visit => visit.facts)
    expect reach.visits(at).map(visit => visit.facts).sorted() == expected.sorted()
  }
}
