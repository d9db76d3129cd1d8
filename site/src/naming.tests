// Names that are typed differently, but are one character.
import test_tabs { BrowserTab, css }
import ./driving {
  cast, download_sheet, edit_row, open_file, open_sample, open_script, record, saved_file, send,
  statuses,
}

with test_tabs

fn give(tab: BrowserTab, number: Int, name: Str) {
  edit_row(tab, number)
  tab.press_in("Speaker", "ctrl+a")
  tab.paste("Speaker", name)
  expect tab.value("Speaker") == name
}

test "names that differ only in their spaces, or in what can't be seen, have one script" {
  set_time_limit(120s)

  tab = open_sample()
  for (number, name) in [(8, "Stary Jan"), (10, "Stary  Jan"), (15, "Stary\u{a0}Jan")] {
    give(tab, number, name)
  }

  record(tab, "Błażej")
  expect cast(tab).filter(member => member.contains("Jan")) == ["Stary Jan 3 lines, 3 pickups"]
  give(tab, 25, "Bła\u{ad}żej")
  open_script(tab, "żej")
  expect cast(tab).filter(member => member.contains("żej")) == ["Bła\u{ad}żej 6 lines, 0 pickups"]
  expect statuses(tab).count(status => status.ends_with("Recorded")) == 6

  give(tab, 17, "Blazej")
  give(tab, 19, "StaryJan")
  open_script(tab, "Blazej")
  expect cast(tab).has("Blazej 1 line, 1 pickup") and cast(tab).has("StaryJan 1 line, 1 pickup")
  expect saved_file(tab).contains(`"Stary  Jan"`)
}

// L0008 is in a batch for "Stary Jan", and L0010 in another for that name with two spaces.
fn file_with_two_batches() -> Text {
  tab = open_sample(browser: "earlier")
  for (number, name) in [(8, "Stary Jan"), (10, "Inny Jan")] {
    give(tab, number, name)
    send(tab, name)
  }

  saved_file(tab).replace("Inny Jan", "Stary  Jan")
}

test "batches that were sent under two such names both open, and the later can be confirmed first" {
  set_time_limit(120s)

  file = file_with_two_batches()
  tab = open_sample()
  if each(true, false) {
    open_file(tab, file)
  } else {
    tab.store(:unsent, "story", file)
    tab.reload()
  }

  tab.click("Recording scripts")
  expect cast(tab).filter(member => member.contains("Jan"))
    == ["Stary Jan 2 lines, 2 pickups, batch open"]

  open_script(tab, "Stary Jan")
  expect download_sheet(tab, css(".batch:last-child button", text: "Batch as CSV"))[1][0] == "L0010"
  for left in ["L0008 New, L0010 Recorded", "L0008 Recorded, L0010 Recorded"] {
    expect tab.is_disabled("Send pickups")
    tab.click(css(".batch:last-child button", text: "Confirm…"))
    tab.click("Confirm 1 line")
    expect statuses(tab).join(", ") == left
  }

  expect cast(tab).has("Stary Jan 2 lines, 0 pickups") and tab.count(css(".batch")) == 0
}
