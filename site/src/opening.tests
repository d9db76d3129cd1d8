// Opening files that have been edited by hand.
import test_tabs { BrowserTab, css }
import ./driving {
  add_line, drop_file, edited, open_sample, problems, saved_file, with_second_row_as,
}

with test_tabs

// The story, Undo and the count are all a fresh browser's.
fn expect_no_change(tab: BrowserTab) {
  expect tab.stored(:unsent, "story") is none and tab.is_disabled("Undo")
  expect problems(tab) == ["Unreachable", "Too early", "Dead end"]
  expect add_line(tab) == "L0043"
}

test "a file with a field that the page doesn't know is refused by that name" {
  set_time_limit(120s)

  (good, bad, name) = each(
    (`"needs"`, `"neds"`, "neds"),
    (`"cues"`, `"cuse"`, "cuse"),
    (`"title"`, `"autor": "Ola", "title"`, "autor"),
  )
  tab = open_sample()
  drop_file(tab, edited(saved_file(tab), good, bad))
  expect tab.has_text(css(".toast"), name) and not tab.is_visible("Replace")
  expect_no_change(tab)
}

test "a file that leaves out an empty direction opens" {
  tab = open_sample()
  file = saved_file(tab)
  tab.type("Story title", "Prom")
  drop_file(tab, edited(file, `"direction": "",`, ""))
  tab.click("Replace")
  expect saved_file(tab) == file
}

test "a file with a row whose number is below 1 is refused" {
  set_time_limit(120s)

  (number, code) = each((-2, "L-002"), (0, "L0000"))
  tab = open_sample()
  drop_file(tab, with_second_row_as(saved_file(tab), "{number}"))
  expect not tab.is_visible("Replace")
  expect tab.is_visible(
    "story.json has a row whose number is below 1: {code}. Nothing was changed."
  )
  expect_no_change(tab)
}

fn with_count(file: Str, count: Int) -> Text {
  edited(file, `"next_id": 43`, "\"next_id\": {count}")
}

test "a file that would raise the count a long way is only opened after a warning" {
  set_time_limit(120s)

  tab = open_sample()
  drop_file(tab, with_count(saved_file(tab), 430000))
  expect tab.has_text(css("dialog"), "can't be undone") and tab.has_text(css("dialog"), "L430000")
  if each(true, false) {
    tab.click("Replace")
    expect add_line(tab) == "L430000"
  } else {
    tab.click("Cancel")
    expect_no_change(tab)
  }
}

const usual_question =
  "This browser keeps one story at a time. To keep the one that's open, save it to a file first."

const max_count = 4_611_686_018_427_387_903

// Each file's count is tried against the one that the files before it have left.
test "the question warns just when the count would rise by more than 10,000" {
  set_time_limit(120s)

  tab = open_sample()
  file = saved_file(tab)
  var count = 43
  for (in_file, answer) in [
    (10_044, "Cancel"),
    (10_043, "Replace"),
    (20_043, "Replace"),
    (43, "Replace"),
    (30_044, "Replace"),
    (30_044, "Replace"),
    (max_count, "Cancel"),
    (40_045, "Cancel"),
  ] {
    drop_file(tab, with_count(file, in_file))
    question = tab.texts(css("dialog p")).join(" ")
    if in_file - count > 10_000 {
      expect question.contains("can't be undone") and question.contains(" L{in_file}.")
    } else {
      expect question == usual_question
    }

    tab.click(answer)
    if answer == "Replace" { count = max(count, in_file) }
  }

  expect add_line(tab) == "L{count}"
}

test "a count that's past the limit is refused" {
  tab = open_sample()
  drop_file(tab, with_count(saved_file(tab), max_count + 1))
  expect tab.is_visible("story.json isn't a story that this page can open. Nothing was changed.")
  expect_no_change(tab)
}
