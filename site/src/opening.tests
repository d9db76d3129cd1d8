// Opening files that have been edited by hand.
import test_tabs { BrowserTab, css }
import ./driving { add_line, drop_file, open_sample, problems, row, saved_file }

with test_tabs

fn edited(file: Str, old_text: Str, new_text: Str) -> Text {
  (before, after) = file.cut_text(old_text)
  before + new_text + (after else panic("the file doesn't have that text"))
}

fn with_second_row_as(file: Str, id: Str) -> Text {
  edited(file, "\"id\": 2,\n      \"depth", "\"id\": {id}, \"depth")
}

// The story, Undo and the count are all a fresh browser's.
fn expect_no_change(tab: BrowserTab) {
  expect tab.stored(:unsent, "story") is none and tab.is_disabled("Undo")
  expect problems(tab) == ["Unreachable", "Too early", "Dead end"]
  expect add_line(tab) == "L0043"
}

test "a file with a field that the page doesn't know is refused by that name" {
  set_time_limit(120s)

  (good, bad, name) = each(
    (`"needs"`, `"neds"`, "neds"),
    (`"cues"`, `"cuse"`, "cuse"),
    (`"title"`, `"autor": "Ola", "title"`, "autor"),
  )
  tab = open_sample()
  drop_file(tab, edited(saved_file(tab), good, bad))
  expect tab.has_text(css(".toast"), name) and not tab.is_visible("Replace")
  expect_no_change(tab)
}

test "a file that leaves out an empty direction opens" {
  tab = open_sample()
  file = saved_file(tab)
  tab.type("Story title", "Prom")
  drop_file(tab, edited(file, `"direction": "",`, ""))
  tab.click("Replace")
  expect saved_file(tab) == file
}

test "a file with a row whose number is below 1 is refused" {
  set_time_limit(120s)

  (number, code) = each((-2, "L-002"), (0, "L0000"))
  tab = open_sample()
  drop_file(tab, with_second_row_as(saved_file(tab), "{number}"))
  expect not tab.is_visible("Replace")
  expect tab.is_visible(
    "story.json has a row whose number is below 1: {code}. Nothing was changed."
  )
  expect_no_change(tab)
}

test "a story that got into storage with such a row still opens" {
  tab = open_sample()
  tab.store(:unsent, "story", with_second_row_as(saved_file(tab), "-2"))
  tab.reload()
  expect tab.texts(css(".outline .code"))[0] == "L-002"
  tab.click(row(-2))
  expect tab.value("Direction") == "without looking up"
}

fn with_count(file: Str, count: Int) -> Text {
  edited(file, `"next_id": 43`, "\"next_id\": {count}")
}

test "a file that would raise the count a long way is only opened after a warning" {
  set_time_limit(120s)

  tab = open_sample()
  drop_file(tab, with_count(saved_file(tab), 430000))
  expect tab.has_text(css("dialog"), "can't be undone") and tab.has_text(css("dialog"), "L430000")
  if each(true, false) {
    tab.click("Replace")
    expect add_line(tab) == "L430000"
  } else {
    tab.click("Cancel")
    expect_no_change(tab)
  }
}
