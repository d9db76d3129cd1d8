import ./draft { line, scene }
import ./examples { Seed, coin, grown_from, story_of }
import ./facts { yes }

test "a file whose facts don't add up is refused" {
  story = story_of([scene("Gate", [line("Ola", "Masz.", sets: [yes(coin)])])])
  expect read_story(json.encode(story)) == story
  (good, bad) = each(
    (`"fact":1`, `"fact":5`),
    (`"id":9`, `"id":1`),
    (`"id":9`, `"id":10`),
    (`"line"`, `"jump"`),
    (`"sets":[{`, `"sets":[{"fact":1,"value":false},{`),
    (`"needs":[]`, `"needs":[{"fact":1,"value":true}]`),
    (`"mentions":[]`, `"mentions":[{"fact":5,"value":true}]`),
  )
  expect read_story(json.encode(story).replace(good, bad)) is none
}

test "a file that the page wrote opens as it was" (seeds: List<Seed>) {
  story = grown_from(seeds)
  expect story_in_file(for_file(story), 43) == story
}

// A file has each field on a line of its own, so this reaches every field at every depth.
test "any field that's misspelled, or added beside any other, is refused by its name" (
  seeds: [Seed; 6],
  pick: u16,
  is_added: Bool,
) {
  var lines: List<Text> = for_file(grown_from(seeds)).lines().map(line => Text(line.trim()))
  fields = List.filled_by(lines.size, at => at).filter(at => lines[at].starts_with(`"`))
  at = fields[pick % fields.size]
  name = copy lines[at][1..].cut('"').0
  stray = each("{name}x", name[1..], name.upper_ascii(), "stet_version", "__proto__")
  lines[at] = if is_added {
    "\"{stray}\": null, {lines[at]}"
  } else {
    "\"{stray}{lines[at][1 + name.size..]}"
  }

  _ = story_in_file(lines.join("\n"), 43) catch refusal {
    expect refusal is :unknown_field(path) and (path == stray or path.ends_with(".{stray}"))
    return
  }

  panic("the file opened without its field")
}
