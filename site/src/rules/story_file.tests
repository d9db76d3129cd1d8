import ./draft { line, scene }
import ./examples { Seed, coin, grown_from, story_of }
import ./facts { Start, yes }
import ./recordings { ScriptLine, as_recorded }

fn gate() -> Story {
  story_of([scene("Gate", [line("Ola", "Masz.", sets: [yes(coin)])])])
}

fn sent(id: RowId) -> ScriptLine {
  ScriptLine {
    id,
    scene: "Gate",
    starts_scene: true,
    words: "Tak.",
    lead_ins: ["Ola: No?"],
    note: "New",
  }
}

// Every line is recorded, and so is L0007, which has been cut. L0008 has been cut since it was
// sent.
fn with_recordings(story: Story) -> Story {
  cut = Recording { id: RowId { number: 7 }, character: "Olek", words: "Nie." }
  recordings =
    story.rows.filter(row => row.kind.is_spoken and row.id != cut.id).map(as_recorded) + [cut]
  batches: List<Batch> = [
    Batch {
      title: "Test",
      character: "Ola",
      lines: [sent(RowId { number: 2 }), sent(RowId { number: 8 })],
    },
    Batch { title: "Test", character: "Olek", lines: [sent(RowId { number: 2 })] },
  ]
  Story.of(story.title, story.facts, story.rows, recordings: recordings, batches: batches)
    else panic("nothing is there twice")
}

test "a file whose facts don't add up is refused" {
  story = gate()
  expect read_story(json.encode(story)) == story
  (good, bad) = each(
    (`"fact":1`, `"fact":5`),
    (`"id":9`, `"id":1`),
    (`"id":9`, `"id":10`),
    (`"line"`, `"jump"`),
    (`"sets":[{`, `"sets":[{"fact":1,"value":false},{`),
    (`"needs":[]`, `"needs":[{"fact":1,"value":true}]`),
    (`"mentions":[]`, `"mentions":[{"fact":5,"value":true}]`),
  )
  expect read_story(json.encode(story).replace(good, bad)) is none
}

test "a file that the page wrote opens as it was" (seeds: List<Seed>) {
  story = each(grown_from(seeds), with_recordings(grown_from(seeds)))
  expect story_in_file(for_file(story), 43) == story
}

// A file has each field on a line of its own, so this reaches every field at every depth.
test "any field that's misspelled, or added beside any other, is refused by its name" (
  seeds: [Seed; 6],
  pick: u16,
  is_added: Bool,
) {
  file = for_file(with_recordings(grown_from(seeds)))
  var lines: List<Text> = file.lines().map(line => Text(line.trim()))
  fields = List.filled_by(lines.size, at => at).filter(at => lines[at].contains(`": `))
  at = fields[pick % fields.size]
  name = copy lines[at][1..].cut('"').0
  stray = each("{name}x", name[1..], name.upper_ascii(), "rest", "__proto__")
  lines[at] = if is_added {
    "\"{stray}\": null, {lines[at]}"
  } else {
    "\"{stray}{lines[at][1 + name.size..]}"
  }

  _ = story_in_file(lines.join("\n"), 43) catch refusal {
    expect refusal is :unknown_field(path) and (path == stray or path.ends_with(".{stray}"))
    return
  }

  panic("the file opened without its field")
}

test "a field that belongs somewhere else is refused too" {
  (good, bad, path) = each(
    (`"title"`, `"needs":[],"title"`, "needs"),
    (`"title"`, `"stet_version":1,"title"`, "stet_version"),
    (`"cues"`, `"text"`, "facts[0].text"),
    (`"depth":1`, `"depth":1,"needs":[]`, "rows[1].needs"),
    (`"speaker":"Ola"`, `"name":"Ola"`, "rows[1].content.name"),
    (`"fact"`, `"id"`, "rows[1].content.sets[0].id"),
  )
  expect story_in_file(json.encode(gate()).replace(good, bad), 43) fails Refusal.unknown_field(path)
}

test "a field that's there twice is refused, since one would be dropped" {
  twice = json.encode(gate()).replace(`"mentions"`, `"sets":[],"mentions"`)
  expect story_in_file(twice, 43) fails Refusal.not_a_story
}

test "a field that's empty may be left out, or null" {
  (name, empty) = each(
    ("cues", `""`),
    ("speaker", `""`),
    ("direction", `""`),
    ("needs", "[]"),
    ("sets", "[]"),
    ("mentions", "[]"),
  )
  (file, field) = (json.encode(gate()), "\"{name}\":{empty}")
  left_out = file.replace(",{field}", "").replace("{field},", "")
  expect left_out != file and story_in_file(left_out, 43) == gate()
  expect story_in_file(file.replace(field, "\"{name}\":null"), 43) == gate()
}

test "a merged file's count goes on from its highest row" (seeds: [Seed; 6], count: u8) {
  story = grown_from(seeds)
  file = json.encode(story).replace("\"next_id\":{story.next_id}", "\"next_id\":{count}")
  opened = story_in_file(file, 43)
  expect opened.rows == story.rows and opened.facts == story.facts and opened.title == story.title
  expect opened.next_id == max(Int(count), 4)
}

test "a merged file is held to the other rules" {
  merged = json.encode(gate()).replace(`"id":2,"depth"`, `"id":"MB0050","depth"`)
  expect story_in_file(merged, 43).next_id == 51
  expect raises_count_far(story_in_file(merged.replace("MB0050", "MB10043"), 43), 43)
  (good, bad) = each(
    ("MB0050", "MB4611686018427387903"),
    ("MB0050", "MB9223372036854775807"),
    (`"id":1,"depth"`, `"id":0,"depth"`),
    (`"depth":1`, `"depth":2`),
    (`,"next_id":3`, ""),
  )
  expect story_in_file(merged.replace(good, bad), 43) fails _
}

test "a file with one prefix is refused if its count is too low" {
  file = json.encode(gate()).replace(`"next_id":3`, `"next_id":2`)
  expect story_in_file(file, 43) fails Refusal.not_a_story
}

test "a repeated identifier is named, however it's written" {
  file = json.encode(gate()).replace(`"id":2,"depth"`, "\"id\":{each("1", `"L0001"`)},\"depth\"")
  expect story_in_file(file, 43) fails Refusal.repeated(RowId { number: 1, prefix: "L" })
}

test "a bad prefix is named, in a row's identifier or a jump's target" {
  code = each("ak0002", "ŁK0002", "ABCDE0002", "0002")
  (good, bad) = each(
    (`"id":2,"depth"`, "\"id\":\"{code}\",\"depth\""),
    (`"needs"`, "\"target\":\"{code}\",\"needs\""),
  )
  file = json.encode(gate()).replace(good, bad)
  expect story_in_file(file, 43) fails Refusal.bad_identifier(code)
}

fn recorded_gate() -> Text { json.encode(with_recordings(gate())) }

test "a recording or a batch's line is refused, by name, for what a row would be" {
  start = each(`"id":7,`, `"id":8,`)
  file = recorded_gate()
  expect story_in_file(file.replace(start, `"id":2,`), 43) fails Refusal.repeated(RowId {
    number: 2,
    prefix: "L",
  })

  expect story_in_file(file.replace(start, `"id":"ak0007",`), 43) fails Refusal.bad_identifier(
    "ak0007"
  )
  expect story_in_file(file.replace(start, `"id":0,`), 43) fails Refusal.recorded_below_one(RowId {
    number: 0,
    prefix: "L",
  })

  expect story_in_file(file.replace(start, start + `"words":"",`), 43) fails Refusal.not_a_story
}

test "a count that a recording or a batch has reached is damage, unless there's been a merge" {
  start = each(`"id":7,`, `"id":8,`)
  file = recorded_gate()
  expect read_story(file.replace(start, `"id":9,`)) is none
  expect story_in_file(file.replace(start, `"id":9,`), 43) fails Refusal.not_a_story

  merged = file.replace(start, `"id":"MB0050",`)
  expect json.encode(story_in_file(merged, 43)) == merged.replace(`"next_id":9`, `"next_id":51`)
  expect story_in_file(
    merged.replace("MB0050", "MB9223372036854775807"),
    43,
  ) fails Refusal.not_a_story
}

test "a file with an empty batch, or two for one character, is refused" {
  file = recorded_gate()
  expect story_in_file(
    file.replace(`"Olek","lines"`, `"ola ","lines"`),
    43,
  ) fails Refusal.two_batches("ola ")
  empty = `"batches":[{"title":"","character":"Zofia","lines":[]},`
  expect story_in_file(file.replace(`"batches":[`, empty), 43) fails Refusal.not_a_story
}

test "a recording or a batch's line may leave out an empty direction" {
  file = recorded_gate().replace(`,"direction":""`, each("", `,"direction":null`))
  expect file != recorded_gate() and story_in_file(file, 43) == with_recordings(gate())
}

// It's the coin's start that's replaced.
fn gate_starting(written: Str) -> Text {
  json.encode(gate()).replace(`"Coin","cues":"","start":"false"`, `"Coin","cues":""` + written)
}

test "a fact's start is read from a file, even a merged one, and is False if it's left out" {
  (written, start) = each(
    (`,"start":"false"`, Start.known_false),
    (`,"start":"true"`, Start.known_true),
    (`,"start":"either"`, Start.either),
    ("", Start.known_false),
  )
  file = gate_starting(written)
    .replace(`"id":2,"depth"`, each(`"id":2,"depth"`, `"id":"MB0050","depth"`))
  opened = story_in_file(file, 43)
  expect opened.facts.map(fact => fact.start) == [Start.known_false, start, Start.known_false]
  expect story_in_file(for_file(opened), 43) == opened
}

test "a file with any other start is refused" {
  value = each(
    `"maybe"`,
    `""`,
    `"True"`,
    `"known_true"`,
    "true",
    "false",
    "null",
    "1",
    "[]",
    `["true"]`,
    `{}`,
    `{"either":[]}`,
    `{"either":null}`,
    `"true","start":"either"`,
  )
  file = gate_starting(`,"start":` + value)
    .replace(`"id":2,"depth"`, each(`"id":2,"depth"`, `"id":"MB0050","depth"`))
  expect story_in_file(file, 43) fails _
}
