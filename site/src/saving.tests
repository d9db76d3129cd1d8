import test_tabs { BrowserTab, css, role }
import ./driving { Edit, add_line, drop_file, from_menu, make_edit, open_sample, problems, row }

with test_tabs

test "a burst of typing is one step to undo and redo" {
  tab = open_sample()
  tab.type("Story title", "Prom")
  tab.type("Story title", "Ostatni prom")
  tab.click("Undo")
  expect tab.value("Story title") == "The Last Ferry" and tab.is_disabled("Undo")
  tab.click("Redo")
  expect tab.value("Story title") == "Ostatni prom" and tab.is_disabled("Redo")
}

test "a story that's saved to a file opens again as it was" {
  tab = open_sample()
  tab.click(row(27))
  tab.click("Move up")
  before = tab.texts(css(".outline-row"))
  from_menu(tab, "Save to a file")
  from_menu(tab, "New story")
  tab.click("Replace")
  expect tab.count(css(".outline-row")) == 3 and problems(tab).is_empty()
  drop_file(tab, tab.downloads()[0].body)
  tab.click("Replace")
  expect tab.texts(css(".outline-row")) == before
}

test "a wrong file, or a change of mind, leaves the story alone" {
  tab = open_sample()
  drop_file(tab, `{"title": "Shopping"}`)
  expect tab.is_visible("story.json isn't a story that this page can open. Nothing was changed.")
  from_menu(tab, "New story")
  tab.click("Cancel")
  expect tab.value("Story title") == "The Last Ferry" and tab.is_disabled("Undo")
}

test "a story that's loaded is played from its start" {
  tab = open_sample()
  tab.click(css(".replies button", text: "Did he leave anything for me?"))
  from_menu(tab, "Load the sample")
  tab.click("Replace")
  tab.click("Play")
  expect tab.count(css(".step")) == 2
}

test "opening an older file doesn't free the identifiers given out since" {
  set_time_limit(120s)

  tab = open_sample()
  from_menu(tab, "Save to a file")
  expect add_line(tab) == "L0043"
  detour = each(none, some(Edit.new_story), some(Edit.load_sample))
  if detour is some(kind) { make_edit(tab, kind) }

  drop_file(tab, tab.downloads()[0].body)
  tab.click("Replace")
  tab.reload()
  expect tab.count(css(".outline-row")) == 42
  expect add_line(tab) == (if detour == :new_story { "L0047" } else { "L0044" })
}

test "a damaged file can't use up the identifiers" {
  tab = open_sample()
  from_menu(tab, "Save to a file")
  saved = tab.downloads()[0].text()
  drop_file(tab, saved.replace(`"next_id": 43`, `"next_id": 9223372036854775807`))
  expect tab.is_visible("story.json isn't a story that this page can open. Nothing was changed.")
  expect add_line(tab) == "L0043"
}

test "Undo brings back a line that was typed, left and then wiped" {
  tab = open_sample()
  tab.click(row(2))
  tab.type("Words", "Tak.")
  tab.click("Play")
  tab.click("Edit")
  tab.type("Words", "")
  tab.click("Undo")
  expect tab.value("Words") == "Tak."
}

test "each visit to a field is a step of its own" {
  set_time_limit(120s)

  tab = open_sample()
  tab.click(row(2))
  for field in ["Story title", "Words", "Speaker", "Direction"] { undo_two_visits(tab, field) }
  tab.click("Facts")
  for field in ["Name of fact 1", "Cue words for Password"] { undo_two_visits(tab, field) }
}

fn undo_two_visits(tab: BrowserTab, field: Str) {
  before = tab.value(field)
  for typed in ["ab", "cd"] {
    tab.type(field, typed)
    tab.focus(role(:tab, "Outline"))
  }

  for expected in ["ab", before[..]] {
    tab.click("Undo")
    expect tab.value(field) == expected
  }
}

test "the first lines of two new stories have different identifiers" {
  tab = open_sample()
  var codes = List<Text>()
  for _ in 0..2 {
    make_edit(tab, :new_story)
    codes.append(tab.texts(css(".outline .code")))
  }

  expect codes == ["L0044", "L0047"]
}
