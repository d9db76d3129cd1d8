import ./draft { line, reply, scene }
import ./examples { story_of }
import ./rows { Content }
import ./story { Story }

const first = RowId { number: 2 }
const second = RowId { number: 3 }

fn gate() -> Story {
  story_of([scene("Gate", [line("Żaneta", "Stój!", direction: "ostro"), reply("Nie.")])])
}

fn batch_for(character: Str, ids: [RowId]) -> Batch {
  lines = ids.map(id => ScriptLine {
    id,
    scene: "Gate",
    starts_scene: false,
    words: "Stój!",
    direction: "ostro",
    note: "New",
  })

  Batch { title: "Test", character, lines }
}

fn recorded_gate() -> Story {
  var story = gate()
  expect story.open_batch(batch_for("Żaneta", [first, second]))
  story.confirm_batch(0, Set.of([first]))
  story
}

test "a line is Recorded just while its character, words and direction match" {
  (speaker, text, direction, status) = each(
    ("Żaneta", "Stój!", "ostro", Status.recorded),
    (" żANETA\u{a0}", "\u{a0}Stój! \n", " ostro ", Status.recorded),
    ("Zaneta", "Stój!", "ostro", Status.changed),
    ("Żaneta", "stój!", "ostro", Status.changed),
    ("Żaneta", "Stój !", "ostro", Status.changed),
    ("Żaneta", "", "ostro", Status.changed),
    ("Żaneta", "Stój!", "Ostro", Status.changed),
    ("Żaneta", "Stój!", "", Status.changed),
  )
  var story = recorded_gate()
  story.rewrite(1, Content { speaker, text, direction })
  expect story.rows[1..].map(row => status_of(story.recordings, row)) == [status, :new]
}

test "a batch can't be empty, or its character's second" {
  var story = gate()
  expect not story.open_batch(batch_for("Żaneta", []))
  expect story.open_batch(batch_for("Żaneta", [first]))
  expect not story.open_batch(batch_for("żaneta", [second]))
  expect story.open_batch(batch_for("Olek", [first]))
  story.cancel_batch(0)
  expect story.batches.map(batch => batch.character) == ["Olek"] and story.recordings.is_empty()
}

test "only the take of a Changed line that has words can be kept" {
  var story = recorded_gate()
  story.rewrite(1, Content { speaker: "Olek", text: " " })
  for at in 0..3 { story.keep_recording(at) }
  expect story.recordings == recorded_gate().recordings

  story.rewrite(1, Content { speaker: "Olek", text: "Stój." })
  story.keep_recording(1)
  expect story.recordings == [Recording { id: first, character: "Olek", words: "Stój." }]
  story.drop_recording(first)
  expect story.recordings.is_empty()
}

test "a new story has no recordings or batches, and going back restores them" {
  var story = recorded_gate()
  expect story.open_batch(batch_for("Player", [second]))
  before = story
  story.start_over("AK")
  expect story.recordings.is_empty() and story.batches.is_empty()
  story.restore(before)
  expect story.recordings == before.recordings and story.batches == before.batches
}
