// Facts that carry over from an earlier conversation.
import test_tabs { BrowserTab, css }
import ./driving {
  cast, cut_codes, download, download_sheet, edit_row, lanes, marked_problems, open_sample,
  open_script, pick, record, row, sample_problems, saved_file, send, set_start, starts, statuses,
}

with test_tabs

const letter = 0
const ring = 2

// The fact's lane is drawn this way on each of the sample's rows from `first` to `last`.
fn is_lane(tab: BrowserTab, fact: Int, first: Int, last: Int, truth: Str) -> Bool {
  List
    .filled_by(last - first + 1, n => first + n)
    .all(number => tab.attribute(row(number, ".lane.fact-{fact}"), "data-truth") == truth)
}

test "a fact at True is always true, and one Undo takes that back" {
  set_time_limit(120s)

  tab = open_sample()
  expect starts(tab) == "False False False False" and marked_problems(tab) == sample_problems
  set_start(tab, "Seen letter", "True")
  expect starts(tab) == "True False False False" and is_lane(tab, letter, 1, 42, "always")
  expect marked_problems(tab) == ["L0012 Unreachable", "L0028 Dead end"]
  tab.click("Undo")
  expect starts(tab) == "False False False False" and marked_problems(tab) == sample_problems
  expect tab.is_disabled("Undo")
}

test "each change of a start is a step of Undo, even in one visit to its field" {
  tab = open_sample()
  tab.click("Facts")
  for start in ["True", "Either"] { tab.type("At the start, Password", start) }
  tab.click("Undo")
  expect starts(tab) == "False True False False"
  tab.click("Redo")
  expect starts(tab) == "False Either False False"
}

test "a fact at True can be cleared, and the scripts and pickups follow it" {
  set_time_limit(120s)

  tab = open_sample()
  set_start(tab, "Has ring", "True")
  expect is_lane(tab, ring, 1, 31, "always") and is_lane(tab, ring, 32, 32, "never")
  expect is_lane(tab, ring, 37, 42, "sometimes")
  expect marked_problems(tab) == ["L0027 Too early", "L0039 Too early"]
  expect tab.texts(css(".problem p")).all(why => why.starts_with("It mentions “Seen letter”"))

  open_script(tab, "Halina")
  expect cast(tab)[0] == "Halina 6 lines, 6 pickups" and tab.count(css("tr .badge")) == 0
  line = download_sheet(tab, "Download CSV")[6]
  expect line[0] == "L0012"
    and line[5..] == ["Halina: Tell the ferryman that the heron flies at night.", ""]
  tab.click("Send pickups")
  expect download_sheet(tab, "Batch as CSV")[6][0] == "L0012"
}

test "a fact at Either is sometimes true, and can still be mentioned too early" {
  tab = open_sample()
  set_start(tab, "Seen letter", "Either")
  expect is_lane(tab, letter, 1, 4, "sometimes") and is_lane(tab, letter, 5, 8, "always")
  expect marked_problems(tab) == sample_problems
}

test "a line that requires an earlier quest's fact is a pickup once that's at Either" {
  set_time_limit(120s)

  tab = open_sample()
  tab.click("Facts")
  tab.click("Add fact")
  tab.type("Name of fact 5", "Spared Wrona")
  expect starts(tab) == "False False False False False"
  edit_row(tab, 22)
  pick(tab, "Requires", "Spared Wrona")
  expect tab.texts(row(22, ".badge")) == ["Unreachable"]
  open_script(tab, "Wrona")
  expect cast(tab)[2] == "Wrona 5 lines, 4 pickups"

  set_start(tab, "Spared Wrona", "Either")
  expect marked_problems(tab) == sample_problems
  open_script(tab, "Wrona")
  expect cast(tab)[2] == "Wrona 5 lines, 5 pickups"

  expect starts(tab) == "False False False False Either"
  tab.click("Delete Spared Wrona")
  tab.click("Undo")
  expect starts(tab) == "False False False False Either"
}

test "a new fact doesn't inherit the start of a deleted one" {
  tab = open_sample()
  set_start(tab, "Followed", "True")
  tab.click("Delete Followed")
  expect lanes(tab, 1) == "never never never"
  tab.click("Add fact")
  expect starts(tab) == "False False False False" and lanes(tab, 1) == "never never never never"
}

test "changing a start alters no row, identifier, recording or open batch" {
  set_time_limit(120s)

  tab = open_sample()
  set_start(tab, "Password", "True")
  record(tab, "Halina")
  send(tab, "Błażej")
  sent = ["Batch as text", "Batch as CSV"].map(button => download(tab, button))
  file = saved_file(tab)

  set_start(tab, "Password", "False")
  expect saved_file(tab) == file.replace(`"start": "true"`, `"start": "false"`)
  open_script(tab, "Halina")
  expect tab.texts(css("tr:has(.badge) .line-code")) == ["L0012"]
  expect statuses(tab).last() == "L0012 Recorded" and cut_codes(tab) == ""
  open_script(tab, "Błażej")
  expect ["Batch as text", "Batch as CSV"].map(button => download(tab, button)) == sent
}

test "the Facts panel and the help explain the three starts" {
  tab = open_sample()
  tab.click("Facts")
  expect tab.texts(css(".fact-0 option")) == ["False", "True", "Either"]
  tab.click("How it works")
  for part in [".details .panel > .hint:first-child", "dialog ul"] {
    text = tab.texts(css(part)).join(" ")
    expect ["At the start", "False", "True", "Either"].all(word => text.contains(word))
  }
}
