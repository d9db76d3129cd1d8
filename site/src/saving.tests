import test_tabs { BrowserTab, css, role }
import ./driving { from_menu, make_edit, open_sample, row }

with test_tabs

test "a burst of typing is one step to undo and redo" {
  tab = open_sample()
  tab.type("Story title", "Prom")
  tab.type("Story title", "Ostatni prom")
  tab.click("Undo")
  expect tab.value("Story title") == "The Last Ferry" and tab.is_disabled("Undo")
  tab.click("Redo")
  expect tab.value("Story title") == "Ostatni prom" and tab.is_disabled("Redo")
}

test "a story that's loaded is played from its start" {
  tab = open_sample()
  tab.click(css(".replies button", text: "Did he leave anything for me?"))
  from_menu(tab, "Load the sample")
  tab.click("Replace")
  tab.click("Play")
  expect tab.count(css(".step")) == 2
}

test "Undo brings back a line that was typed, left and then wiped" {
  tab = open_sample()
  tab.click(row(2))
  tab.type("Words", "Tak.")
  tab.click("Play")
  tab.click("Edit")
  tab.type("Words", "")
  tab.click("Undo")
  expect tab.value("Words") == "Tak."
}

test "each visit to a field is a step of its own" {
  set_time_limit(120s)

  tab = open_sample()
  tab.click(row(2))
  for field in ["Story title", "Words", "Speaker", "Direction"] { undo_two_visits(tab, field) }
  tab.click("Facts")
  for field in ["Name of fact 1", "Cue words for Password"] { undo_two_visits(tab, field) }
}

fn undo_two_visits(tab: BrowserTab, field: Str) {
  before = tab.value(field)
  for typed in ["ab", "cd"] {
    tab.type(field, typed)
    tab.focus(role(:tab, "Outline"))
  }

  for expected in ["ab", before[..]] {
    tab.click("Undo")
    expect tab.value(field) == expected
  }
}

test "the first lines of two new stories have different identifiers" {
  tab = open_sample()
  var codes = List<Text>()
  for _ in 0..2 {
    make_edit(tab, :new_story)
    codes.append(tab.texts(css(".outline .code")))
  }

  expect codes == ["L0044", "L0047"]
}
