// Saving a story to a file, and opening one that may have been edited or merged by hand.
import json
import test_tabs { BrowserTab, css }
import ./driving {
  Edit, add_line, cast, cut_codes, download, drop_file, edit_row, edited, from_menu, make_edit,
  open_as, open_file, open_sample, open_script, problems, record, row, saved_file, send, set_prefix,
  set_start, starts, statuses, with_second_row_as,
}
import ./older_stories { before_prefixes, expect_old_scripts }

with test_tabs

test "a story that's saved to a file opens again as it was" {
  tab = open_sample()
  tab.click(row(27))
  tab.click("Move up")
  before = tab.texts(css(".outline-row"))
  from_menu(tab, "Save to a file")
  from_menu(tab, "New story")
  tab.click("Replace")
  expect tab.count(css(".outline-row")) == 3 and problems(tab).is_empty()
  drop_file(tab, tab.downloads()[0].body)
  tab.click("Replace")
  expect tab.texts(css(".outline-row")) == before
}

test "recordings and batches go with the story, and leave its full scripts alone" {
  set_time_limit(120s)

  first = open_sample()
  record(first, "Wrona")
  expect_old_scripts(first)
  send(first, "Błażej")
  batch = download(first, "Batch as text")
  edit_row(first, 22)
  first.click("Delete row")

  tab = open_sample(browser: "another")
  open_file(tab, saved_file(first))
  make_edit(tab, each(Edit.new_story, Edit.load_sample))
  expect tab.count(css(".outline .status")) == 0 and cut_codes(tab) == ""
  expect not cast(tab).any(member => member.contains("batch open"))

  tab.click("Undo")
  expect cut_codes(tab) == "L0022"
  open_script(tab, "Wrona")
  expect statuses(tab) == ["L0015 Recorded", "L0017 Recorded", "L0019 Recorded", "L0035 Recorded"]
  open_script(tab, "Błażej")
  expect cast(tab)[3] == "Błażej 6 lines, 6 pickups, batch open"
  expect tab.is_visible("Open batch of 6 lines") and download(tab, "Batch as text") == batch
}

test "the starts go with the story, through a reload and through its file" {
  set_time_limit(120s)

  first = open_sample()
  set_start(first, "Has ring", "True")
  set_start(first, "Followed", "Either")
  first.reload()
  file = saved_file(first)

  tab = open_sample(browser: "another")
  open_file(tab, file)
  expect starts(tab) == "False False True Either"
  stored = tab.stored(:unsent, "story")
  drop_file(tab, file.replace(`"either"`, `"maybe"`))
  expect tab.is_visible("story.json isn't a story that this page can open. Nothing was changed.")
  expect not tab.is_visible("Replace") and tab.stored(:unsent, "story") == stored
  expect starts(tab) == "False False True Either"
  tab.click("Undo")
  expect starts(tab) == "False False False False" and tab.is_disabled("Undo")

  open_file(tab, file.replace(",\n      \"start\": \"either\"", ""))
  expect starts(tab) == "False False True False"
}

test "a wrong file, or a change of mind, leaves the story alone" {
  tab = open_sample()
  drop_file(tab, `{"title": "Shopping"}`)
  expect tab.is_visible("story.json isn't a story that this page can open. Nothing was changed.")
  from_menu(tab, "New story")
  tab.click("Cancel")
  expect tab.value("Story title") == "The Last Ferry" and tab.is_disabled("Undo")
}

// The story, Undo and the count are all a fresh browser's.
fn expect_no_change(tab: BrowserTab) {
  expect tab.stored(:unsent, "story") is none and tab.is_disabled("Undo")
  expect problems(tab) == ["Unreachable", "Too early", "Dead end"]
  expect add_line(tab) == "L0043"
}

test "a file with a field that the page doesn't know is refused by that name" {
  set_time_limit(120s)

  (good, bad, name) = each(
    (`"needs"`, `"neds"`, "neds"),
    (`"cues"`, `"cuse"`, "cuse"),
    (`"title"`, `"autor": "Ola", "title"`, "autor"),
  )
  tab = open_sample()
  drop_file(tab, edited(saved_file(tab), good, bad))
  expect tab.has_text(css(".toast"), name) and not tab.is_visible("Replace")
  expect_no_change(tab)
}

test "a file that leaves out an empty direction opens" {
  tab = open_sample()
  file = saved_file(tab)
  tab.type("Story title", "Prom")
  drop_file(tab, edited(file, `"direction": "",`, ""))
  tab.click("Replace")
  expect saved_file(tab) == file
}

test "a file with a row whose number is below 1 is refused" {
  set_time_limit(120s)

  (number, code) = each((-2, "L-002"), (0, "L0000"))
  tab = open_sample()
  drop_file(tab, with_second_row_as(saved_file(tab), "{number}"))
  expect not tab.is_visible("Replace")
  expect tab.is_visible(
    "story.json has a row whose number is below 1: {code}. Nothing was changed."
  )
  expect_no_change(tab)
}

test "a file with a prefix that a writer couldn't choose is refused by that identifier" {
  set_time_limit(120s)

  tab = open_as("AK")
  expect add_line(tab) == "AK0043"
  file = saved_file(tab)
  for code in ["ak0043", "ŁK0043", "ABCDE0043", "A-K0043", "0043", "AK0000", "AK-002"] {
    drop_file(tab, file.replace("AK0043", code))
    expect not tab.is_visible("Replace")
    expect tab.texts(css(".toast")).any(message => message.contains(code))
  }

  expect saved_file(tab) == file
  drop_file(tab, file.replace("AK0043", "ABCD0043"))
  expect tab.is_visible("Replace")
}

test "a file can't free a cut line's identifier, or hold a recording in doubt" {
  set_time_limit(120s)

  first = open_sample()
  set_prefix(first, "AK")
  edit_row(first, 39)
  expect add_line(first) == "AK0043"
  first.type("Words", "Chodź.")
  record(first, "Staszek")
  edit_row(first, 43, prefix: "AK")
  first.click("Delete row")
  saved = json.parse(saved_file(first))
  file = saved.root().json()
  (recording, its_row) = (saved.at("recordings").item(0).json(), saved.at("rows").item(38).json())

  tab = open_sample(browser: "another")
  set_prefix(tab, "AK")
  for (good, bad, message) in [
    (
      Text(`"words":"Chodź."`),
      Text(`"wrods":"Chodź."`),
      "has a field that this page doesn't know: “recordings[1].wrods”.",
    ),
    (recording, "{recording},{recording}", "has an identifier twice: L0039."),
    (its_row, "{its_row},{its_row}", "has an identifier twice: L0039."),
  ] {
    drop_file(tab, file.replace(good, bad))
    expect tab.texts(css(".toast")).join("").contains("story.json {message} Nothing was changed.")
    expect not tab.is_visible("Replace") and tab.stored(:unsent, "story") is none
    tab.reload()
  }

  expect file.contains(`"next_id":44`)
  open_file(tab, file.replace(`"next_id":44`, `"next_id":43`))
  expect add_line(tab) == "AK0044" and cut_codes(tab) == "AK0043"
}

test "opening an older file doesn't free the identifiers given out since" {
  set_time_limit(120s)

  tab = open_sample()
  from_menu(tab, "Save to a file")
  expect add_line(tab) == "L0043"
  detour = each(none, some(Edit.new_story), some(Edit.load_sample))
  if detour is some(kind) { make_edit(tab, kind) }

  drop_file(tab, tab.downloads()[0].body)
  tab.click("Replace")
  tab.reload()
  expect tab.count(css(".outline-row")) == 42
  expect add_line(tab) == (if detour == :new_story { "L0047" } else { "L0044" })
}

fn with_count(file: Str, count: Int) -> Text {
  edited(file, `"next_id": 43`, "\"next_id\": {count}")
}

test "a file that would raise the count a long way is only opened after a warning" {
  set_time_limit(120s)

  tab = open_sample()
  drop_file(tab, with_count(saved_file(tab), 430000))
  expect tab.has_text(css("dialog"), "can't be undone") and tab.has_text(css("dialog"), "L430000")
  if each(true, false) {
    tab.click("Replace")
    expect add_line(tab) == "L430000"
  } else {
    tab.click("Cancel")
    expect_no_change(tab)
  }
}

test "the warning about a file's count names the writer's own next identifier" {
  tab = open_as("AK")
  drop_file(tab, before_prefixes.replace(`"next_id":43`, `"next_id":430000`))
  expect tab.has_text(css("dialog"), "AK430000")
}

const usual_question =
  "This browser keeps one story at a time. To keep the one that's open, save it to a file first."

const max_count = 4_611_686_018_427_387_903

// Each file's count is tried against the one that the files before it have left.
test "the question warns just when the count would rise by more than 10,000" {
  set_time_limit(120s)

  tab = open_sample()
  file = saved_file(tab)
  var count = 43
  for (in_file, answer) in [
    (10_044, "Cancel"),
    (10_043, "Replace"),
    (20_043, "Replace"),
    (43, "Replace"),
    (30_044, "Replace"),
    (30_044, "Replace"),
    (max_count, "Cancel"),
    (40_045, "Cancel"),
  ] {
    drop_file(tab, with_count(file, in_file))
    question = tab.texts(css("dialog p")).join(" ")
    if in_file - count > 10_000 {
      expect question.contains("can't be undone") and question.contains(" L{in_file}.")
    } else {
      expect question == usual_question
    }

    tab.click(answer)
    if answer == "Replace" { count = max(count, in_file) }
  }

  expect add_line(tab) == "L{count}"
}

test "a count that's past the limit is refused" {
  tab = open_sample()
  drop_file(tab, with_count(saved_file(tab), max_count + 1))
  expect tab.is_visible("story.json isn't a story that this page can open. Nothing was changed.")
  expect_no_change(tab)
}

test "a damaged file can't use up the identifiers" {
  tab = open_sample()
  from_menu(tab, "Save to a file")
  saved = tab.downloads()[0].text()
  drop_file(tab, saved.replace(`"next_id": 43`, `"next_id": 9223372036854775807`))
  expect tab.is_visible("story.json isn't a story that this page can open. Nothing was changed.")
  expect add_line(tab) == "L0043"
}

// Adds a scene at the end, an ending in it, and a jump to it above the row `from`.
fn add_scene_with_jump(tab: BrowserTab, title: Str, from: Int) {
  tab.click(row(42))
  tab.click("Add scene")
  tab.type("Title", title)
  tab.click("Add ending")
  tab.click(row(from))
  tab.click("Add jump")
  tab.type("Leads to", title)
}

fn rows_in(file: Str) -> List<Text> { json.parse(file).at("rows").items().map(item => item.json()) }

test "a file that's merged by hand opens, and each jump leads to its own scene" {
  set_time_limit(120s)

  (first, second) = (open_as("AK"), open_as("MB"))
  add_scene_with_jump(first, "The attic", 13)
  add_scene_with_jump(second, "The mill", 23)
  (ours, theirs) = (rows_in(saved_file(first)), rows_in(saved_file(second)))
  file = json.parse(saved_file(first)).root().json()
  merged =
    file.replace(ours.join(","), (ours[..23] + [theirs[22]] + ours[23..] + theirs[43..]).join(","))

  drop_file(first, merged.replace("MB0044", "AK0043"))
  expect first.is_visible("story.json has an identifier twice: AK0043. Nothing was changed.")

  // In the second, MB had added more rows than the file's count allows for.
  (ending, next) = each(("MB0044", "AK0046"), ("MB0050", "AK0051"))
  open_file(first, merged.replace("MB0044", ending))
  for (prefix, title) in [("AK", "The attic"), ("MB", "The mill")] {
    first.click(row(45, prefix: prefix))
    expect first.texts(row(45, prefix: prefix)) == ["Jump to {title}"]
    first.click("Go to that scene")
    expect first.attribute(css("[aria-selected=true] .outline-row"), "data-row") == "{prefix}0043"
  }

  expect add_line(first) == next
}
