// Follows generated rounds of writing and recording with a plain model, written from the rules in
// README.md. It takes only the outline, and which rows can be heard, from the real code.
import csv
import unicode
import ./evidence { can_happen }
import ./examples { Seed, grown_below_a_menu }
import ./exports { batch_as_csv }
import ./facts { Fact, Start }
import ./ids { code_of, id_of }
import ./pickups { cut_lines, pickups_of, send_pickups }
import ./reach { Reach }
import ./recordings { status_of }
import ./rows { Content, Row }
import ./script { scripts_of }
import ./story { Story }
import ./story_file { for_file, story_in_file }
import ./wiring { flow_of }

// Each number picks a row, a fact, a batch or a text, and `ticks` has a bit for each line.
type Step =
  | set_words(at: u8, words: u8)
  | set_speaker(at: u8, speaker: u8)
  | set_direction(at: u8, direction: u8)
  | set_start(fact: u8, start: Start)
  | delete(at: u8)
  | send(at: u8)
  | confirm(batch: u8, ticks: u8)
  | cancel(batch: u8)
  | keep(at: u8)
  | drop(at: u8)

const texts: List<Text> = ["Tak.", " Tak. ", "tak.", "Nie.", "", " "]

const speakers: List<Text> = [
  "Żaneta",
  "żaneta ",
  "Olek",
  "",
  "Player",
  "Ża\u{ad}neta",
  "\u{ad}",
  "Stary Jan",
  "stary \u{a0}Jan",
  "Stary\u{ad}Jan",
]

data Said { character: Text, words: Text, direction: Text }

// `recorded` is by identifier, and `sent` by character.
data Model { recorded: Map<Text, Said> = Map(), sent: Map<Text, List<(Text, Said)>> = Map() }

fn plain_name(typed: Str) -> Text {
  name = unicode.lower(typed).replace("\u{ad}", "").replace("\u{a0}", " ").words().list().join(" ")
  if name == "" { "unassigned" } else { name }
}

fn said_in(row: Row) -> Said {
  Said {
    character: if row.kind == :reply { "player" } else { plain_name(row.content.speaker) },
    words: row.content.text.trim(),
    direction: row.content.direction.trim(),
  }
}

fn Model.status(self, row: Row) -> Text {
  recorded = @recorded.get(code_of(row.id)) else return "New"
  if recorded == said_in(row) { "Recorded" } else { "Changed" }
}

fn Model.pickups(self, story: Story, character: Str) -> List<(Text, Said)> {
  reach = Reach(flow_of(story.rows, story.facts))
  var found = List<(Text, Said)>()
  for at, row in story.rows {
    said = said_in(row)
    if not row.kind.is_spoken or said.character != character or said.words == "" { continue }
    if can_happen(reach, :heard, at) and @status(row) != "Recorded" {
      found.push((code_of(row.id), said))
    }
  }

  found
}

fn take_step(edit story: Story, edit model: Model, step: Step) {
  lines = story.rows.filter(row => row.kind.is_spoken)
  match step {
    :confirm(pick, _) | :cancel(pick) => {
      if story.batches.is_empty() { return }
      at = pick % story.batches.size
      character = plain_name(story.batches[at].character)
      sent = model.sent.swap_remove(character) else panic("the model has no such batch")
      :confirm(_, ticks) = step else return story.cancel_batch(at)
      ticked = List.filled_by(sent.size, n => n).filter(n => (ticks >> (n % 8)) & 1 == 0)
      for n in ticked { model.recorded[sent[n].0] = sent[n].1 }
      story.confirm_batch(at, Set.of(ticked.filter_map(n => id_of(sent[n].0))))
    }
    :set_start(pick, start) => story.rewrite_fact(Fact { ..story.facts[pick % 3], start })
    :drop(pick) => if not model.recorded.is_empty() {
      code = copy model.recorded.keys()[pick % model.recorded.size]
      _ = model.recorded.swap_remove(code)
      story.drop_recording(id_of(code) else panic("it was a row's"))
    }
    :set_words(pick, _)
      | :set_speaker(pick, _)
      | :set_direction(pick, _)
      | :delete(pick)
      | :send(pick)
      | :keep(pick) => if not lines.is_empty() {
        take_step_at(edit story, edit model, step, lines[pick % lines.size])
      }
  }
}

fn take_step_at(edit story: Story, edit model: Model, step: Step, row: Row) {
  at = story.position_of(row.id) else panic("it's one of the story's")
  said = said_in(row)
  match step {
    :set_words(_, pick) => story.rewrite(at, Content { ..row.content, text: texts[pick % 6] })
    :set_speaker(_, pick) =>
      story.rewrite(at, Content { ..row.content, speaker: speakers[pick % speakers.size] })
    :set_direction(_, pick) =>
      story.rewrite(at, Content { ..row.content, direction: texts[pick % 6] })
    :delete(_) => story.remove(at)
    :keep(_) => {
      if model.status(row) == "Changed" and said.words != "" {
        model.recorded[code_of(row.id)] = said
      }

      story.keep_recording(at)
    }
    else => {
      pickups = model.pickups(story, said.character)
      if not pickups.is_empty() and not model.sent.has(said.character) {
        model.sent[said.character] = pickups
      }

      for script in scripts_of(story, Reach(flow_of(story.rows, story.facts))) {
        if Text(script.key) == said.character { send_pickups(edit story, script) }
      }
    }
  }
}

fn expect_agreement(story: Story, model: Model) {
  for script in scripts_of(story, Reach(flow_of(story.rows, story.facts))) {
    for line in script.lines {
      expect status_of(story.recordings, line.row).label == model.status(line.row)
    }

    expect pickups_of(story, script).map(line => code_of(line.row.id))
      == model.pickups(story, Text(script.key)).map(line => line.0)
  }

  expect story.batches.size == model.sent.size
  for batch in story.batches {
    in_sheet = csv.rows(batch_as_csv(batch), ';')[1..].map(
      cells => (
        cells[0],
        Said {
          character: plain_name(cells[1]),
          words: cells[3].trim(),
          direction: cells[4].trim(),
        },
      )
    )

    expect model.sent.get(plain_name(batch.character)) == in_sheet
  }

  cut = model.recorded.keys().filter(code => not story.rows.any(row => code_of(row.id) == code))
  expect cut_lines(story).map(recording => code_of(recording.id)) == cut.sorted()
}

// It starts with some lines recorded and a batch open, so that few steps have nothing to act on.
const first_round: List<Step> = [:send(0), :confirm(0, 2), :send(1), :confirm(0, 0), :send(2)]

test "statuses, pickups, batches and cut lines agree with the plain model" (
  seeds: [Seed; 8],
  steps: [Step; 24],
) {
  var story = grown_below_a_menu(seeds), model = Model {}
  for at in 0..story.rows.size {
    story.rewrite(at, Content { ..story.rows[at].content, text: texts[at % 5] })
  }

  for step in first_round + steps {
    take_step(edit story, edit model, step)
    expect_agreement(story, model)
  }

  expect story_in_file(for_file(story), 43) == story
}
