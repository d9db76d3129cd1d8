// Recordings and batches in the browser and in files, and stories from before there were any.
import json
import test_tabs { css }
import ./driving {
  Edit, add_line, cast, cut_codes, download, drop_file, edit_row, make_edit, open_file, open_sample,
  open_script, record, saved_file, send, set_prefix, statuses,
}
import ./older_stories { expect_old_scripts }

with test_tabs

test "recordings and batches go with the story, and leave its full scripts alone" {
  set_time_limit(120s)

  first = open_sample()
  record(first, "Wrona")
  expect_old_scripts(first)
  send(first, "Błażej")
  batch = download(first, "Batch as text")
  edit_row(first, 22)
  first.click("Delete row")

  tab = open_sample(browser: "another")
  open_file(tab, saved_file(first))
  make_edit(tab, each(Edit.new_story, Edit.load_sample))
  expect tab.count(css(".outline .status")) == 0 and cut_codes(tab) == ""
  expect not cast(tab).any(member => member.contains("batch open"))

  tab.click("Undo")
  expect cut_codes(tab) == "L0022"
  open_script(tab, "Wrona")
  expect statuses(tab) == ["L0015 Recorded", "L0017 Recorded", "L0019 Recorded", "L0035 Recorded"]
  open_script(tab, "Błażej")
  expect cast(tab)[3] == "Błażej 6 lines, 6 pickups, batch open"
  expect tab.is_visible("Open batch of 6 lines") and download(tab, "Batch as text") == batch
}

test "a file can't free a cut line's identifier, or hold a recording in doubt" {
  set_time_limit(120s)

  first = open_sample()
  set_prefix(first, "AK")
  edit_row(first, 39)
  expect add_line(first) == "AK0043"
  first.type("Words", "Chodź.")
  record(first, "Staszek")
  edit_row(first, 43, prefix: "AK")
  first.click("Delete row")
  saved = json.parse(saved_file(first))
  file = saved.root().json()
  (recording, its_row) = (saved.at("recordings").item(0).json(), saved.at("rows").item(38).json())

  tab = open_sample(browser: "another")
  set_prefix(tab, "AK")
  for (good, bad, message) in [
    (
      Text(`"words":"Chodź."`),
      Text(`"wrods":"Chodź."`),
      "has a field that this page doesn't know: “recordings[1].wrods”.",
    ),
    (recording, "{recording},{recording}", "has an identifier twice: L0039."),
    (its_row, "{its_row},{its_row}", "has an identifier twice: L0039."),
  ] {
    drop_file(tab, file.replace(good, bad))
    expect tab.texts(css(".toast")).join("").contains("story.json {message} Nothing was changed.")
    expect not tab.is_visible("Replace") and tab.stored(:unsent, "story") is none
    tab.reload()
  }

  expect file.contains(`"next_id":44`)
  open_file(tab, file.replace(`"next_id":44`, `"next_id":43`))
  expect add_line(tab) == "AK0044" and cut_codes(tab) == "AK0043"
}
