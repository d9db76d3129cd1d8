// The recording script. It's made from the outline's rows and not from its routes, so a line in a
// shared scene is there once, however many ways lead to it.
import unicode
import ./characters { CharacterKey, character_key, speaker_key_of, speaker_of }
import ./evidence { can_happen, is_possible }
import ./flow { Flow, Visit }
import ./ids { RowId, code_of, ids_print_differently }
import ./reach { Reach }
import ./rows { Row, scene_of }
import ./story { Story }

// Returns each character's rows, in the order that the characters first speak.
pub fn parts_of(story: Story) -> Map<CharacterKey, List<Size>> {
  // Every spoken row is in its character's part, and a part has nothing else.
  claim every at, row in story.rows {
    if row.kind.is_spoken {
      result.get(speaker_key_of(row)) is some(part) and part.has(at)
    }
  }

  claim every key, part in result {
    every at in part { at < story.rows.size and is_said_by(story.rows[at], key) }
  }

  // No identifier comes twice.
  claim every _, part in result {
    every later in 0..part.size {
      every earlier in 0..later { story.rows[part[earlier]].id != story.rows[part[later]].id }
    }
  }

  var parts = Map<CharacterKey, List<Size>>()
  for at, row in story.rows {
    invariant every _, part in parts {
      every later, position in part {
        position < at and every earlier in 0..later { part[earlier] < position }
      }
    }

    if row.kind.is_spoken { parts.get_or_insert(speaker_key_of(row), []).push(at) }
  }

  parts
}

spec fn is_said_by(row: Row, key: CharacterKey) -> Bool {
  row.kind.is_spoken and speaker_key_of(row) == key
}

pub fn cast_of(story: Story) -> List<Text> {
  parts_of(story).map((_, part) => speaker_of(story.rows[part[0]]))
}

// `lead_ins` are all the lines that can be heard just before it, since one recording has to suit
// them all.
pub data LineToRead { row: Row, scene: Row, lead_ins: List<Row>, can_be_heard: Bool }

// `character` is the name as it was typed on the first line.
pub data Script { key key: CharacterKey, character: Text, lines: List<LineToRead> }

pub fn scripts_of(story: Story, reach: Reach) -> List<Script> {
  require reach.flow.nodes.size == story.rows.size

  // Every spoken row is in its character's script as it's written, with a warning if, and only if,
  // it can't be heard.
  claim every at, row in story.rows {
    if row.kind.is_spoken {
      any script in result {
        script.key == speaker_key_of(row) and any line in script.lines {
          line.row == row and line.can_be_heard == is_possible(reach.flow, :heard, at)
        }
      }
    }
  }

  // A script has nothing else, and is headed with its character's name.
  claim every script in result {
    character_key(script.character) == script.key and every line in script.lines {
      story.rows.has(line.row) and is_said_by(line.row, script.key)
    }
  }

  // A character has only one script.
  claim every a in 0..result.size {
    every b in 0..a { result[a].key != result[b].key }
  }

  // No identifier is printed twice, in one script or in two.
  claim every a in 0..result.size {
    every b in 0..result.size {
      every i, one in result[a].lines {
        every j, other in result[b].lines {
          if code_of(one.row.id) == code_of(other.row.id) { a == b and i == j }
        }
      }
    }
  }

  rows = story.rows
  lead_ins = lead_ins_of(rows, reach)
  scripts = parts_of(story).map((_, part) => Script {
    key: speaker_key_of(rows[part[0]]),
    character: speaker_of(rows[part[0]]),
    lines: part.map(at => LineToRead {
      row: rows[at],
      scene: rows[scene_of(rows, at)],
      lead_ins: lead_ins[at].map(before => rows[before]),
      can_be_heard: can_happen(reach, :heard, at),
    }),
  })

  // No row is there twice, and different rows print differently.
  prove every a in 0..scripts.size {
    every b in 0..scripts.size {
      every i, one in scripts[a].lines {
        every j, other in scripts[b].lines {
          if one.row.id == other.row.id { a == b and i == j }
        }
      }
    }
  }

  prove every one: RowId {
    every other: RowId { (code_of(one) == code_of(other)) == (one == other) }
  } by {
    ids_print_differently(one, other)
  }

  scripts
}

// A dash on its own isn't a word.
pub fn Script.word_count(self) -> Int {
  var count = 0
  for line in @lines {
    for word in unicode.words(line.row.content.text) {
      if word.chars.any(unicode.is_word_char) { count += 1 }
    }
  }

  count
}

fn lead_ins_of(rows: [Row], reach: Reach) -> List<Set<Size>> {
  var lead_ins = List.filled(rows.size, Set<Size>())
  for at, row in rows {
    for visit in reach.visits(at) {
      if not row.kind.is_spoken or not reach.flow.permits(visit) { continue }
      for next in heard_next(rows, reach.flow, visit) { lead_ins[next].add(at) }
    }
  }

  lead_ins
}

fn heard_next(rows: [Row], flow: Flow, visit: Visit) -> List<Size> {
  var heard = List<Size>(), waiting = flow.next(visit)
  while waiting.pop() is some(next) {
    if rows[next.at].kind.is_spoken and flow.permits(next) {
      heard.push(next.at)
    } else {
      waiting.append(flow.next(next))
    }
  }

  heard
}
