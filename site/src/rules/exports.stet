// Recording scripts as files: plain text for the booth, and CSV for a spreadsheet.
import csv
import unicode
import ./ids { RowId, code_of }
import ./rows { Row, speaker_of }
import ./script { Script }

pub const unheard_note = "Can never be heard"

pub fn quoted(row: Row) -> Text { "{speaker_of(row)}: {row.words()}" }

pub fn as_text(title: Str, script: Script) -> Text {
  var text = "{title}\nRecording script for {script.name}\n", scene_id: RowId? = none
  for line in script.takes {
    if scene_id != line.scene.id { text.add(heading(line.scene)) }
    scene_id = line.scene.id
    text.add("\n{code_of(line.row.id)}\n")
    if not line.can_be_heard { text.add(indented("[{unheard_note}]")) }
    for lead_in in line.lead_ins { text.add(indented("[After {quoted(lead_in)}]")) }
    if not line.row.content.direction.is_blank() {
      text.add(indented("({line.row.content.direction})"))
    }

    text.add(indented(line.row.words()))
  }

  text
}

fn heading(scene: Row) -> Text { "\n== {scene.words().lines().join(" ")} ==\n" }

// Words after a pasted line break stay out of the margin, where they could pass for an identifier.
fn indented(words: Str) -> Text { "  " + words.replace("\n", "\n  ") + "\n" }

// It's for Excel with Polish settings, which splits cells at semicolons. Without the byte-order
// mark at the start, that garbles Polish letters.
pub fn as_csv(scripts: [Script]) -> Text {
  var sheet = csv.Writer.for_people(';')
  sheet.write_row(["ID", "Character", "Scene", "Line", "Direction", "Comes after", "Note"])
  for script in scripts {
    for line in script.takes {
      sheet.write_row([
        code_of(line.row.id),
        script.name,
        line.scene.words(),
        line.row.content.text,
        line.row.content.direction,
        line.lead_ins.map(quoted).join("\n"),
        if line.can_be_heard { "" } else { unheard_note },
      ])
    }
  }

  "\u{feff}{sheet.take_text()}"
}

pub fn file_name(title: Str, extension: Str) -> Text {
  var letters = ""
  for char in unicode.lower(title).chars {
    letters.push_char(if unicode.is_word_char(char) { char } else { ' ' })
  }

  stem = letters.words().list().join("-")
  if stem.is_empty() { "untitled.{extension}" } else { "{stem}.{extension}" }
}
