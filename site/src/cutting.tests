// Recordings whose rows have been deleted.
import test_tabs { css }
import ./driving {
  Edit, cast, cut_codes, download_sheet, edit_row, make_edit, open_sample, record, row,
}

with test_tabs

test "a deleted scene's recordings are listed as cut, until they're forgotten" {
  set_time_limit(120s)

  tab = open_sample()
  for name in ["Staszek", "Błażej"] { record(tab, name) }
  edit_row(tab, 37)
  tab.click("Delete row")
  expect cut_codes(tab) == "L0038 L0039" and tab.is_visible("2 recordings")
  expect tab.texts(css(".direction")) == ["(whispered)", "(from the far bank)"]
  expect download_sheet(tab, "Download CSV") == [
    ["ID", "Character", "Line", "Direction"],
    ["L0038", "Błażej", "Not a word until midstream. The Wisła carries voices.", "whispered"],
    ["L0039", "Staszek", "Zośka? So my letter found you.", "from the far bank"],
  ]
  expect tab.downloads()[0].name == "the-last-ferry-cut-lines.csv"
  expect tab.downloads()[0].body.starts_with("\u{feff}")

  tab.click("Undo")
  expect tab.is_visible("No recorded line has been cut.")
  tab.click("Outline")
  expect [38, 39].flat_map(id => tab.texts(row(id, ".status"))) == ["Recorded", "Recorded"]
  tab.click("Redo")
  expect cut_codes(tab) == "L0038 L0039"
  tab.click("Forget L0039")
  expect cut_codes(tab) == "L0038"
  tab.click("Undo")
  expect cut_codes(tab) == "L0038 L0039"
}

test "cut lines and open batches are within reach when nobody speaks" {
  set_time_limit(120s)

  tab = open_sample()
  make_edit(tab, Edit.new_story)
  tab.type("Words", "Tak.")
  tab.click("Recording scripts")
  tab.click("Send pickups")
  edit_row(tab, 44)
  tab.click("Delete row")
  tab.click("Recording scripts")
  for button in ["Confirm…", "Confirm 1 line"] { tab.click(button) }
  expect tab.texts(css(".script td"))[..3] == ["L0044", "Unassigned", "Tak."]
  tab.click("Forget L0044")
  expect tab.has_text(css(".empty"), "Nobody speaks yet")
}

test "a recorded line that's been wiped isn't cut until its row is deleted" {
  set_time_limit(120s)

  tab = open_sample()
  record(tab, "Staszek")
  edit_row(tab, 39)
  tab.type("Words", "")
  expect cut_codes(tab) == "" and cast(tab)[4] == "Staszek 1 line, 0 pickups"

  edit_row(tab, 39)
  tab.click("Delete row")
  expect cut_codes(tab) == "L0039" and not cast(tab).any(member => member.contains("Staszek"))
  expect download_sheet(tab, "Download CSV")[1..]
    == [["L0039", "Staszek", "Zośka? So my letter found you.", "from the far bank"]]
}
