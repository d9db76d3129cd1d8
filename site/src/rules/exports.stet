// Recording scripts as files: plain text for the booth, and CSV for a spreadsheet.
import csv
import unicode
import ./characters { speaker_of }
import ./ids { code_of }
import ./recordings { Batch, Recording, ScriptLine }
import ./rows { Row, spoken_words }
import ./script { LineToRead, Script }

pub const unheard_note = "Can never be heard"

pub fn quoted(row: Row) -> Text { "{speaker_of(row)}: {row.words()}" }

pub spec fn is_printout(printout: [ScriptLine], lines: [LineToRead]) -> Bool {
  printout.size == lines.size and every at, line in printout {
    line.id == lines[at].row.id
      and line.words == lines[at].row.content.text
      and line.direction == lines[at].row.content.direction
  }
}

pub fn printed(lines: [LineToRead], note_for: fn(LineToRead) -> Text) -> List<ScriptLine> {
  claim is_printout(result, lines)

  List.filled_by(lines.size, at => ScriptLine {
    id: lines[at].row.id,
    scene: lines[at].scene.words(),
    starts_scene: at == 0 or lines[at - 1].scene.id != lines[at].scene.id,
    words: lines[at].row.content.text,
    direction: lines[at].row.content.direction,
    lead_ins: lines[at].lead_ins.map(quoted),
    note: note_for(lines[at]),
  })
}

fn all_lines(script: Script) -> List<ScriptLine> {
  printed(script.lines, line => if line.can_be_heard { "" } else { unheard_note })
}

pub fn as_text(title: Str, script: Script) -> Text {
  text_of(title, script.character, all_lines(script))
}

pub fn batch_as_text(batch: Batch) -> Text { text_of(batch.title, batch.character, batch.lines) }

fn text_of(title: Str, character: Str, lines: [ScriptLine]) -> Text {
  var text = "{title}\nRecording script for {character}\n"
  for line in lines {
    if line.starts_scene { text.add(heading(line.scene)) }
    text.add("\n{code_of(line.id)}\n")
    if not line.note.is_empty() { text.add(indented("[{line.note}]")) }
    for lead_in in line.lead_ins { text.add(indented("[After {lead_in}]")) }
    if not line.direction.is_blank() { text.add(indented("({line.direction})")) }
    text.add(indented(spoken_words(line.words)))
  }

  text
}

fn heading(scene: Str) -> Text { "\n== {scene.lines().join(" ")} ==\n" }

// Words after a pasted line break stay out of the margin, where they could pass for an identifier.
fn indented(words: Str) -> Text { "  " + words.replace("\n", "\n  ") + "\n" }

const script_columns: List<Text> = [
  "ID", "Character", "Scene", "Line", "Direction", "Comes after", "Note",
]

pub fn as_csv(scripts: [Script]) -> Text {
  sheet_of(
    script_columns,
    scripts.flat_map(script => cells_of(script.character, all_lines(script))),
  )
}

pub fn batch_as_csv(batch: Batch) -> Text {
  sheet_of(script_columns, cells_of(batch.character, batch.lines))
}

pub fn cuts_as_csv(cuts: [Recording]) -> Text {
  sheet_of(["ID", "Character", "Line", "Direction"], cuts.map(cut => [
    code_of(cut.id),
    cut.character,
    cut.words,
    cut.direction,
  ]))
}

fn cells_of(character: Str, lines: [ScriptLine]) -> List<List<Text>> {
  lines.map(line => [
    code_of(line.id),
    character,
    line.scene,
    line.words,
    line.direction,
    line.lead_ins.join("\n"),
    line.note,
  ])
}

// It's for Excel with Polish settings, which splits cells at semicolons. Without the byte-order
// mark at the start, that garbles Polish letters.
fn sheet_of(columns: [Text], rows: [List<Text>]) -> Text {
  var sheet = csv.Writer.for_people(';')
  sheet.write_row(columns)
  for cells in rows { sheet.write_row(cells) }
  "\u{feff}{sheet.take_text()}"
}

pub fn file_name(title: Str, extension: Str) -> Text {
  var letters = ""
  for char in unicode.lower(title).chars {
    letters.push_char(if unicode.is_word_char(char) { char } else { ' ' })
  }

  stem = letters.words().list().join("-")
  if stem.is_empty() { "untitled.{extension}" } else { "{stem}.{extension}" }
}
