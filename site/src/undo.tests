// Undo and Redo: what makes one step, and what their keys do in each field.
import test_tabs { BrowserTab, css, role }
import ./driving {
  add_line, edit_row, from_menu, make_edit, open_sample, row, row_count, stored_story, story_fields,
  type_at_end,
}

with test_tabs

test "a burst of typing is one step to undo and redo" {
  tab = open_sample()
  tab.type("Story title", "Prom")
  tab.type("Story title", "Ostatni prom")
  tab.click("Undo")
  expect tab.value("Story title") == "The Last Ferry" and tab.is_disabled("Undo")
  tab.click("Redo")
  expect tab.value("Story title") == "Ostatni prom" and tab.is_disabled("Redo")
}

test "Undo brings back a line that was typed, left and then wiped" {
  tab = open_sample()
  tab.click(row(2))
  tab.type("Words", "Tak.")
  tab.click("Play")
  tab.click("Edit")
  tab.type("Words", "")
  tab.click("Undo")
  expect tab.value("Words") == "Tak."
}

test "each visit to a field is a step of its own" {
  set_time_limit(120s)

  tab = open_sample()
  tab.click(row(2))
  for field in ["Story title", "Words", "Speaker", "Direction"] { undo_two_visits(tab, field) }
  tab.click("Facts")
  for field in ["Name of fact 1", "Cue words for Password"] { undo_two_visits(tab, field) }
}

fn undo_two_visits(tab: BrowserTab, field: Str) {
  before = tab.value(field)
  for typed in ["ab", "cd"] {
    tab.type(field, typed)
    tab.focus(role(:tab, "Outline"))
  }

  for expected in ["ab", before[..]] {
    tab.click("Undo")
    expect tab.value(field) == expected
  }
}

test "Undo has the last 200 steps, and frees none of their identifiers" {
  set_time_limit(300s)

  // Keys and a small window keep these 401 steps quick.
  tab = open_sample()
  tab.resize(1440, 400)
  tab.click("Add line")
  for _ in 0..200 { tab.press("ctrl+shift+enter") }
  for _ in 0..200 { tab.press("ctrl+z") }
  tab.resize(1440, 2400)
  expect tab.is_disabled("Undo") and row_count(tab) == 43 and tab.count(row(43)) == 1
  expect add_line(tab) == "L0244"
}

test "the keys move a row, and undo and redo that" {
  tab = open_sample()
  tab.click(row(2))
  tab.press("alt+shift+down")
  expect tab.texts(css(".outline .code"))[0] == "L0003"
  tab.press("ctrl+z")
  expect tab.texts(css(".outline .code"))[0] == "L0002"
  tab.press("ctrl+shift+z")
  expect tab.texts(css(".outline .code"))[0] == "L0003"
}

fn words(tab: BrowserTab) -> Text { tab.texts(css(".outline .words")).join("|") }

test "Ctrl+Z takes back the last step, and never an earlier one in the title" {
  set_time_limit(120s)

  tab = open_sample()
  make_edit(tab, :new_story)
  tab.type("Story title", "Prom")
  for line in ["Pierwsza", "Druga"] {
    tab.type("Words", line)
    tab.press("enter")
  }

  for (keys, outline) in [
    ("ctrl+z", "Opening|Pierwsza|Druga|The end"),
    ("ctrl+z", "Opening|Pierwsza|(no words yet)|The end"),
    ("ctrl+shift+z", "Opening|Pierwsza|Druga|The end"),
    ("ctrl+shift+z", "Opening|Pierwsza|Druga|(no words yet)|The end"),
  ] {
    tab.press(keys)
    expect words(tab) == outline and tab.value("Story title") == "Prom"
    expect tab.is_focused("Words")
  }
}

test "Ctrl+Z in the search box doesn't take back typing in the title" {
  tab = open_sample()
  type_at_end(tab, "Story title", " ii")
  tab.click("Recording scripts")
  tab.press_in("Search", "ctrl+z")
  expect tab.value("Story title") == "The Last Ferry ii" and tab.is_focused("Search")
}

test "in each of the story's fields, the keys go through the same steps as the buttons" {
  set_time_limit(120s)

  tab = open_sample()
  for field in ["Title"] + story_fields {
    // Before the typing in this field, there's a step in no field, and before that one in the
    // title.
    edit_row(tab, if field == "Title" { 1 } else { 2 })
    type_at_end(tab, "Story title", "a")
    var versions = List<Text>()
    for button in ["Move down", "Move up"] {
      tab.click(button)
      versions.push(stored_story(tab))
    }

    if field is "Name of fact 1" | "Cue words for Password" { tab.click("Facts") }
    type_at_end(tab, field, "cd")
    versions.push(stored_story(tab))

    for (keys, at) in [("ctrl+z", 1), ("ctrl+z", 0), ("ctrl+shift+z", 1), ("ctrl+shift+z", 2)] {
      tab.press(keys)
      expect (field, keys, stored_story(tab) == versions[at]) == (field, keys, true)
    }

    expect tab.is_disabled("Redo")
    tab.click("Undo")
    expect stored_story(tab) == versions[1]
  }
}

type Elsewhere = search | requires | sets | mentions | prefix | find | help

test "in any other field, or in a dialog, the keys leave the story alone" {
  set_time_limit(120s)

  tab = open_sample()
  for place in Elsewhere.all {
    edit_row(tab, 2)
    for field in ["Words", "Speaker", "Direction", "Story title"] { type_at_end(tab, field, "a") }
    before = stored_story(tab)
    match place {
      :search => {
        tab.click("Recording scripts")
        tab.focus("Search")
      }
      :requires => tab.focus("Requires")
      :sets => tab.focus("Sets")
      :mentions => tab.focus("Mentions")
      :prefix => from_menu(tab, "Identifier prefix: L")
      :find => tab.click("Find a line")
      :help => tab.click("How it works")
    }

    tab.press("q")
    for keys in ["ctrl+z", "ctrl+z", "ctrl+z", "ctrl+shift+z", "ctrl+y"] {
      tab.press(keys)
      expect (place, keys, stored_story(tab) == before) == (place, keys, true)
    }

    tab.press("escape")
  }
}

test "Ctrl+Z still takes back what was typed in the search box" {
  tab = open_sample()
  tab.click("Recording scripts")
  type_at_end(tab, "Search", "r")
  tab.press("ctrl+z")
  expect tab.value("Search") == ""
}

// Windows reports AltGr as Ctrl and Alt.
test "AltGr+Z isn't Undo" {
  tab = open_sample()
  tab.click("Add line")
  for keys in ["ctrl+alt+z", "ctrl+alt+ż"] { tab.press(keys) }
  expect tab.is_disabled("Redo")
  tab.type("Words", "ż")
  expect tab.texts(row(43)) == ["ż"]
}

test "keys that are pressed in the prefix's field don't edit the story behind it" {
  tab = open_sample()
  tab.type("Story title", "Prom")
  before = tab.stored(:unsent, "story")
  from_menu(tab, "Identifier prefix: L")
  tab.type("Prefix", "AK")
  for keys in ["ctrl+z", "ctrl+enter"] {
    tab.press(keys)
    expect tab.stored(:unsent, "story") == before
  }
}
