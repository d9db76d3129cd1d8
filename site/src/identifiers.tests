// The identifiers that new rows get, and each writer's prefix.
import csv
import test_tabs { BrowserTab, css, role }
import ./driving {
  Edit, add_line, make_edit, open_as, open_file, open_sample, row, saved_file, set_prefix,
}

with test_tabs

fn expect_prefix(tab: BrowserTab, prefix: Str) {
  tab.click("Story")
  expect tab.is_visible("Identifier prefix: {prefix}")
  tab.press("escape")
}

test "two writers who start from one story give out different identifiers" {
  codes = ["AK", "MB"].map(prefix => {
    tab = open_as(prefix)
    tab.click(row(2))
    add_line(tab)
  })

  expect codes == ["AK0043", "MB0043"]
}

test "a line that's added after an Undo gets an identifier of its own" {
  tab = open_sample()
  tab.click("Add line")
  expect tab.texts(css(".row-panel .code")) == ["L0043"]
  tab.click("Undo")
  tab.reload()
  tab.click("Add line")
  expect tab.texts(css(".row-panel .code")) == ["L0044"]
}

test "the first lines of two new stories have different identifiers" {
  tab = open_sample()
  var codes = List<Text>()
  for _ in 0..2 {
    make_edit(tab, :new_story)
    codes.append(tab.texts(css(".outline .code")))
  }

  expect codes == ["L0044", "L0047"]
}

test "a line keeps its prefix through a reload, another prefix and a move" {
  set_time_limit(120s)

  tab = open_sample()
  expect_prefix(tab, "L")
  set_prefix(tab, "ak")
  tab.click(row(2))
  expect add_line(tab) == "AK0043"
  expect tab.texts(css(".outline .code"))[..2] == ["L0002", "AK0043"]

  tab.reload()
  expect_prefix(tab, "AK")
  set_prefix(tab, "MB")
  tab.click(row(43, prefix: "AK"))
  tab.click("Move to a scene")
  tab.click(role(:menuitem, "The market"))
  expect tab.texts(css(".row-panel .code")) == ["AK0043"]

  tab.click("Recording scripts")
  tab.click(role(:tab, "Halina 7 lines, 5 pickups"))
  expect tab.texts(css(".line-code")).last() == "AK0043"
  for button in ["Download script", "Download CSV"] { tab.click(button) }
  [script, sheet] = tab.downloads() else panic("there are two")
  expect script.text().lines().filter(line => line.contains("0043")).join(" ") == "AK0043"
  lines = csv.rows(sheet.text(), ';').filter(cells => cells[0].contains("0043"))
  expect lines.map(cells => cells[..3].join("|")) == ["AK0043|Halina|The market"]

  tab.click("AK0043")
  expect add_line(tab) == "MB0044"
}

test "anything but one to four letters is refused, with the reason" {
  set_time_limit(120s)

  tab = open_as("AK")
  for typed in ["", "A1", "ŁK", "ABCDE"] {
    set_prefix(tab, typed)
    expect tab.texts(role(:alert))
      == ["A prefix has to be one to four letters, A to Z. Yours is still AK."]
    tab.click("Cancel")
    expect_prefix(tab, "AK")
  }
}

test "New story, Undo and another writer's file leave the prefix alone" {
  set_time_limit(120s)

  other = open_as("MB")
  expect add_line(other) == "MB0043"

  tab = open_as("AK")
  make_edit(tab, Edit.new_story)
  expect [43, 44, 45].map(number => tab.texts(row(number, prefix: "AK")).join(""))
    == ["Opening", "(no words yet)", "The end"]
  tab.click("Undo")
  open_file(tab, saved_file(other))
  expect tab.texts(row(43, ".code", prefix: "MB")) == ["MB0043"]
  expect add_line(tab) == "AK0046"
}

test "the help tells each writer to choose a prefix" {
  tab = open_sample()
  tab.click("How it works")
  expect tab.has_text(css("dialog"), "Choose a prefix of your own")
}
