// Stories that earlier versions of the page wrote.
import json
import test_tabs { BrowserTab, css, role }
import ./driving {
  add_line, cast, download_sheet, drop_file, give, lanes, marked_problems, open_as, open_file,
  open_sample, open_script, problems, row, sample_problems, saved_file, send, set_start, starts,
  statuses, with_second_row_as,
}

with test_tabs

// The sample, when an identifier was only a number.
pub const before_prefixes: Str = embed "older_stories/before_prefixes.json"

// The sample and its scripts, before there were recordings.
const before_recordings: Str = embed "older_stories/before_recordings.json"
const old_script: [u8] = embed "older_stories/before_recordings_wrona.txt"
const old_sheet: [u8] = embed "older_stories/before_recordings_wrona.csv"
const old_cast: [u8] = embed "older_stories/before_recordings_cast.csv"

// The sample with Wrona recorded, before facts had a start.
const before_starts: Str = embed "older_stories/before_starts.json"

// The lanes before facts had a start, by their first letters, with a word for each row.
const old_lanes =
  "nnnn nnnn nnnn nnnn annn annn annn annn nnnn nnnn nnnn assn assn nnnn nnnn nnnn nnnn nnnn "
    + "nnnn nnnn nnnn nnnn nnns ssss ssss ssss ssss ssss aann aann ssss annn annn ssss nnna nnna "
    + "asnn asnn asnn asnn asnn asnn"

// A test that calls this runs twice: with the story in a file, and with it in storage.
fn open_both_ways(tab: BrowserTab, story: Str) {
  if each(true, false) {
    open_file(tab, story)
  } else {
    tab.store(:unsent, "story", story)
    tab.reload()
  }
}

// What a story from before facts had a start gains when it's saved.
fn with_false_starts(file: Str) -> Text { file.replace(`"cues"`, `"start":"false","cues"`) }

pub fn expect_old_scripts(tab: BrowserTab) {
  open_script(tab, "Wrona")
  for (button, before) in [
    ("Download script", old_script),
    ("Download CSV", old_sheet),
    ("Whole cast as CSV", old_cast),
  ] {
    tab.click(button)
    expect tab.downloads().last()?.body == before
  }
}

fn download_cast(tab: BrowserTab) -> Text {
  tab.click("Recording scripts")
  tab.click("Whole cast as CSV")
  tab.click(role(:tab, "Outline"))
  tab.downloads().last()?.text() else panic("it's just been downloaded")
}

test "a story from before prefixes has the same identifiers, problems and scripts" {
  set_time_limit(120s)

  tab = open_as("AK")
  cast = download_cast(tab)
  tab.type("Story title", "Prom")
  open_both_ways(tab, before_prefixes)
  expect json.equals(
    saved_file(tab).replace(`"stet_version": 2,`, ""),
    with_false_starts(before_prefixes),
  )
  expect tab.texts(css(".outline .code"))[..3] == ["L0002", "L0003", "L0004"]
  expect problems(tab) == ["Unreachable", "Too early", "Dead end"]
  expect download_cast(tab) == cast
  expect add_line(tab) == "AK0043"
}

test "an older story has the same identifiers, problems and full scripts, and is all New" {
  set_time_limit(120s)

  tab = open_sample()
  tab.type("Story title", "Prom")
  open_both_ways(tab, each(before_recordings, before_prefixes))
  expect json.equals(saved_file(tab), with_false_starts(before_recordings))
  expect problems(tab) == ["Unreachable", "Too early", "Dead end"]
  expect tab.count(css(".outline .code")) == 30 and tab.count(css(".outline .status")) == 0
  expect_old_scripts(tab)
}

test "an older story opens with every fact at False, and is read as it was" {
  set_time_limit(120s)

  tab = open_sample()
  set_start(tab, "Has ring", "Either")
  open_both_ways(tab, before_starts)
  expect starts(tab) == "False False False False" and marked_problems(tab) == sample_problems
  for at, letters in old_lanes.words().list() {
    expect lanes(tab, at + 1).words().list().map(truth => Text(truth[..1])).join("") == letters
  }

  open_script(tab, "Wrona")
  expect statuses(tab) == [15, 17, 19, 22, 35].map(number => "L00{number} Recorded")
  tab.click("Whole cast as CSV")
  expect tab.downloads().last()?.body == old_cast
}

// L0008 is in a batch for "Stary Jan", and L0010 in another for that name with two spaces.
fn file_with_two_batches() -> Text {
  tab = open_sample(browser: "earlier")
  for (number, name) in [(8, "Stary Jan"), (10, "Inny Jan")] {
    give(tab, number, name)
    send(tab, name)
  }

  saved_file(tab).replace("Inny Jan", "Stary  Jan")
}

test "batches under two spellings of a name both open, and the later can be confirmed first" {
  set_time_limit(120s)

  file = file_with_two_batches()
  tab = open_sample()
  open_both_ways(tab, file)
  tab.click("Recording scripts")
  expect cast(tab).filter(member => member.contains("Jan"))
    == ["Stary Jan 2 lines, 2 pickups, batch open"]

  open_script(tab, "Stary Jan")
  expect download_sheet(tab, css(".batch:last-child button", text: "Batch as CSV"))[1][0] == "L0010"
  for left in ["L0008 New, L0010 Recorded", "L0008 Recorded, L0010 Recorded"] {
    expect tab.is_disabled("Send pickups")
    tab.click(css(".batch:last-child button", text: "Confirm…"))
    tab.click("Confirm 1 line")
    expect statuses(tab).join(", ") == left
  }

  expect cast(tab).has("Stary Jan 2 lines, 0 pickups") and tab.count(css(".batch")) == 0
}

test "one of two such batches can be cancelled, but two that differ only in case are refused" {
  set_time_limit(120s)

  file = file_with_two_batches()
  tab = open_sample()
  open_file(tab, file)
  open_script(tab, "Stary Jan")
  tab.click(css(".batch:not(:last-child) button", text: "Cancel batch"))
  expect download_sheet(tab, "Batch as CSV")[1..].map(cells => cells[0]) == ["L0010"]
  expect statuses(tab) == ["L0008 New", "L0010 New"] and tab.is_disabled("Send pickups")

  drop_file(tab, file.replace("Stary  Jan", "STARY JAN"))
  expect tab.is_visible("story.json has two open batches for STARY JAN. Nothing was changed.")
}

test "a story that got into storage with a row numbered below 1 still opens" {
  tab = open_sample()
  tab.store(:unsent, "story", with_second_row_as(saved_file(tab), "-2"))
  tab.reload()
  expect tab.texts(css(".outline .code"))[0] == "L-002"
  tab.click(row(-2))
  expect tab.value("Direction") == "without looking up"
}
