import test_tabs { BrowserTab, css, role }
import ./driving {
  Edit, add_line, drop_file, from_menu, make_edit, open_for_any_edit, open_sample, pick, problems,
  row, stored_story,
}

with test_tabs

test "a change outlasts a reload" {
  tab = open_sample()
  tab.type("Story title", "Ostatni prom")
  tab.reload()
  expect tab.value("Story title") == "Ostatni prom"
}

test "marks that were picked, replaced and deleted with their fact outlast a reload" {
  set_time_limit(120s)

  tab = open_sample()
  tab.click(row(2))
  for field in ["Requires", "Sets", "Mentions"] { pick(tab, field, "Password") }
  pick(tab, "Sets", "Followed")
  pick(tab, "Sets", "not Followed")
  tab.click("Facts")
  tab.click("Delete Password")
  before = tab.texts(css(".outline-row"))
  tab.reload()
  expect tab.texts(row(2, ".mark")) == ["clears Followed"]
  expect tab.texts(css(".outline-row")) == before
}

test "a burst of typing is one step to undo and redo" {
  tab = open_sample()
  tab.type("Story title", "Prom")
  tab.type("Story title", "Ostatni prom")
  tab.click("Undo")
  expect tab.value("Story title") == "The Last Ferry" and tab.is_disabled("Undo")
  tab.click("Redo")
  expect tab.value("Story title") == "Ostatni prom" and tab.is_disabled("Redo")
}

test "the page says so if the saved story is damaged" {
  tab = open_sample()
  tab.store(:unsent, "story", "\{")
  tab.reload()
  expect tab.has_text(role(:alert), "couldn't be read")
}

test "a story that's saved to a file opens again as it was" {
  tab = open_sample()
  tab.click(row(27))
  tab.click("Move up")
  before = tab.texts(css(".outline-row"))
  from_menu(tab, "Save to a file")
  from_menu(tab, "New story")
  tab.click("Replace")
  expect tab.count(css(".outline-row")) == 3 and problems(tab).is_empty()
  drop_file(tab, tab.downloads()[0].body)
  tab.click("Replace")
  expect tab.texts(css(".outline-row")) == before
}

test "a wrong file, or a change of mind, leaves the story alone" {
  tab = open_sample()
  drop_file(tab, `{"title": "Shopping"}`)
  expect tab.is_visible("story.json isn't a story that this page can open. Nothing was changed.")
  from_menu(tab, "New story")
  tab.click("Cancel")
  expect tab.value("Story title") == "The Last Ferry" and tab.is_disabled("Undo")
}

test "a story that's loaded is played from its start" {
  tab = open_sample()
  tab.click(css(".replies button", text: "Did he leave anything for me?"))
  from_menu(tab, "Load the sample")
  tab.click("Replace")
  tab.click("Play")
  expect tab.count(css(".step")) == 2
}

test "opening an older file doesn't free the identifiers given out since" {
  set_time_limit(120s)

  tab = open_sample()
  from_menu(tab, "Save to a file")
  expect add_line(tab) == "L0043"
  detour = each(none, some(Edit.new_story), some(Edit.load_sample))
  if detour is some(kind) { make_edit(tab, kind) }

  drop_file(tab, tab.downloads()[0].body)
  tab.click("Replace")
  tab.reload()
  expect tab.count(css(".outline-row")) == 42
  expect add_line(tab) == (if detour == :new_story { "L0047" } else { "L0044" })
}

test "a damaged file can't use up the identifiers" {
  tab = open_sample()
  from_menu(tab, "Save to a file")
  saved = tab.downloads()[0].text()
  drop_file(tab, saved.replace(`"next_id": 43`, `"next_id": 9223372036854775807`))
  expect tab.is_visible("story.json isn't a story that this page can open. Nothing was changed.")
  expect add_line(tab) == "L0043"
}

test "a writer whose saves fail is warned, and can still write and save to a file" {
  tab = open_sample()
  tab.set_storage_full(true)
  tab.click("Add line")
  tab.type("Words", "Tak.")
  expect tab.count(role(:alert)) == 1 and not tab.is_visible("Dismiss")
  from_menu(tab, "Save to a file")
  expect tab.downloads()[0].text().contains(`"Tak."`)
}

test "the page warns, and asks before it's left, for just as long as anything is unsaved" {
  set_time_limit(120s)

  tab = open_for_any_edit()
  tab.set_storage_full(true)
  for kind in Edit.all {
    make_edit(tab, kind)
    expect tab.texts(role(:alert))
      == ["This browser couldn't save your changes. To keep them, use Story, Save to a file."]
  }

  has_room = each(true, false)
  tab.set_storage_full(not has_room)
  tab.type("Story title", "Prom")
  expect tab.count(role(:alert)) == (if has_room { 0 } else { 1 })
  tab.reload()
  expect (tab.value("Story title") == "Prom") == has_room
  expect tab.browser_messages().has("Leave site?") == not has_room
}

test "a saved story that can't be read can be downloaded" {
  tab = open_sample()
  tab.store(:unsent, "story", `{"title": "Ostatni prom", "rows": [`)
  tab.reload()
  from_menu(tab, "Download the unreadable story")
  expect tab.downloads().map(file => file.text()) == [`{"title": "Ostatni prom", "rows": [`]
}

test "the latest unreadable story is on offer, whatever has been saved over it" {
  set_time_limit(120s)

  tab = open_sample()
  tab.click("Story")
  expect not tab.is_visible("Download the unreadable story")
  tab.press("escape")
  tab.type("Story title", "P")
  good = stored_story(tab)
  for damaged in [
    "Żaneta",
    good.first_bytes(900),
    good.replace(`"id":3,"depth"`, `"id":2,"depth"`),
  ] {
    tab.store(:unsent, "story", damaged)
    tab.reload()
    for step in 0..3 {
      if step == 1 { tab.click("Add line") }
      if step == 2 { tab.reload() }
      from_menu(tab, "Download the unreadable story")
      expect tab.downloads().last()?.text() == damaged
    }
  }
}

test "Undo brings back a line that was typed, left and then wiped" {
  tab = open_sample()
  tab.click(row(2))
  tab.type("Words", "Tak.")
  tab.click("Play")
  tab.click("Edit")
  tab.type("Words", "")
  tab.click("Undo")
  expect tab.value("Words") == "Tak."
}

test "each visit to a field is a step of its own" {
  set_time_limit(120s)

  tab = open_sample()
  tab.click(row(2))
  for field in ["Story title", "Words", "Speaker", "Direction"] { undo_two_visits(tab, field) }
  tab.click("Facts")
  for field in ["Name of fact 1", "Cue words for Password"] { undo_two_visits(tab, field) }
}

fn undo_two_visits(tab: BrowserTab, field: Str) {
  before = tab.value(field)
  for typed in ["ab", "cd"] {
    tab.type(field, typed)
    tab.focus(role(:tab, "Outline"))
  }

  for expected in ["ab", before[..]] {
    tab.click("Undo")
    expect tab.value(field) == expected
  }
}

test "the first lines of two new stories have different identifiers" {
  tab = open_sample()
  var codes = List<Text>()
  for _ in 0..2 {
    make_edit(tab, :new_story)
    codes.append(tab.texts(css(".outline .code")))
  }

  expect codes == ["L0044", "L0047"]
}
