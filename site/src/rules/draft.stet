// A short way to write an outline in code, for the sample and the tests.
import ./facts { Mark }
import ./ids { RowId }
import ./rows { Content, Kind, Row }

// A jump's text is the title of the scene that it leads to.
pub data Draft { kind: Kind, content: Content, inside: List<Draft> = [] }

pub fn scene(title: Str, take inside: List<Draft>) -> Draft {
  Draft { kind: :scene, content: Content { text: title }, inside }
}

pub fn line(
  speaker: Str,
  text: Str,
  direction: Str = "",
  take needs: List<Mark> = [],
  take sets: List<Mark> = [],
  take inside: List<Draft> = [],
) -> Draft {
  Draft { kind: :line, content: Content { speaker, text, direction, needs, sets }, inside }
}

pub fn reply(
  text: Str,
  take needs: List<Mark> = [],
  take sets: List<Mark> = [],
  take inside: List<Draft> = [],
) -> Draft {
  Draft { kind: :reply, content: Content { text, needs, sets }, inside }
}

pub fn jump(title: Str, take needs: List<Mark> = []) -> Draft {
  Draft { kind: :jump, content: Content { text: title, needs } }
}

pub fn ending(title: Str = "", take needs: List<Mark> = []) -> Draft {
  Draft { kind: :ending, content: Content { text: title, needs } }
}

// Numbers the rows from 1, in order.
pub fn rows_of(scenes: [Draft]) -> List<Row> {
  var rows = List<Row>()
  add_rows(edit rows, scenes, 0)
  scene_ids = Map.of(rows.filter(row => row.kind == :scene), row => (row.content.text, row.id))
  for edit row in rows {
    if row.kind != :jump { continue }
    row.content.target = scene_ids.get(row.content.text)
    row.content.text = ""
  }

  rows
}

fn add_rows(edit rows: List<Row>, drafts: [Draft], depth: Size) {
  for draft in drafts {
    rows.push(Row {
      id: RowId { number: rows.size + 1 },
      depth,
      kind: draft.kind,
      content: draft.content,
    })

    add_rows(edit rows, draft.inside, depth + 1)
  }
}
