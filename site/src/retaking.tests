// One line's recording: how it's marked, keeping its take, and asking for another.
import test_tabs { BrowserTab, css }
import ./driving { cast, confirm, edit_row, open_sample, open_script, record, row, send, statuses }

with test_tabs

const original = "Zośka? So my letter found you."
const was_note = "Was Staszek (from the far bank): Zośka? So my letter found you."

// The marks in the outline and in the panel. A New line has none.
fn marks(tab: BrowserTab) -> List<Text> {
  tab.texts(row(39, ".status")) + tab.texts(css(".row-panel .status"))
}

test "a take can be kept or dropped, and a batch outlasts its character's last line" {
  set_time_limit(120s)

  tab = open_sample()
  record(tab, "Staszek")
  edit_row(tab, 39)
  expect marks(tab) == ["Recorded", "Recorded"] and tab.count(css(".outline .status")) == 1
  expect tab.count(css(".was")) == 0 and not tab.is_visible("Keep the take")

  tab.type("Words", "Zośka! So my letter found you.")
  expect marks(tab) == ["Changed", "Changed"] and tab.texts(css(".was")) == [was_note]
  tab.click("Keep the take of L0039")
  expect marks(tab) == ["Recorded", "Recorded"]
  tab.type("Words", original)
  expect marks(tab) == ["Changed", "Changed"]
  tab.click("Retake L0039")
  expect marks(tab).is_empty()

  send(tab, "Staszek")
  edit_row(tab, 39)
  tab.type("Speaker", "Wrona")
  open_script(tab, "Staszek")
  expect cast(tab)[4] == "Staszek 0 lines, 0 pickups, batch open"
  confirm(tab)
  open_script(tab, "Wrona")
  expect statuses(tab).last() == "L0039 Changed" and tab.texts(css(".was")) == [was_note]
  expect cast(tab)[2] == "Wrona 6 lines, 6 pickups"
  expect not cast(tab).any(member => member.starts_with("Staszek"))
}

test "the take of a line that's been wiped can't be kept" {
  tab = open_sample()
  record(tab, "Staszek")
  edit_row(tab, 39)
  tab.type("Words", " ")
  expect marks(tab) == ["Changed", "Changed"]
  expect tab.is_visible("Retake") and not tab.is_visible("Keep the take")
}

test "keeping a take and retaking are each a step of Undo, on the Recording screen too" {
  set_time_limit(120s)

  tab = open_sample()
  record(tab, "Staszek")
  edit_row(tab, 39)
  tab.type("Words", "Zośka!")
  open_script(tab, "Staszek")
  expect tab.is_visible("Keep the take")
  for button in ["Keep the take of L0039", "Retake L0039"] { tab.click(button) }
  for status in ["New", "Recorded", "Changed"] {
    expect statuses(tab) == ["L0039 {status}"]
    tab.press("ctrl+z")
  }

  expect tab.texts(css(".script .words")) == [original]
}
