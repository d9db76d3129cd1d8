// Sending a character's pickups, and confirming what was recorded.
import test_tabs { BrowserTab, css, role }
import ./driving {
  add_line, cast, confirm, cut_codes, download, download_sheet, edit_row, give, open_sample,
  open_script, pick, record, send, statuses,
}

with test_tabs

const halina_is_new: List<Text> = [
  "L0002 New", "L0004 New", "L0006 New", "L0008 New", "L0010 New", "L0012 New",
]

fn sent_codes(tab: BrowserTab) -> Text {
  download_sheet(tab, "Batch as CSV")[1..].map(cells => cells[0]).join(" ")
}

test "a batch has all the pickups, and records just those that are left ticked" {
  set_time_limit(120s)

  tab = open_sample()
  open_script(tab, "Halina")
  tab.type("Search", "ring")
  expect statuses(tab) == ["L0008 New", "L0012 New"]
  tab.click("Send pickups")
  tab.type("Search", "")
  expect statuses(tab) == halina_is_new and tab.is_disabled("Send pickups")

  sheet = download_sheet(tab, "Batch as CSV")
  expect sheet[0].join("|") == "ID|Character|Scene|Line|Direction|Comes after|Note"
  expect sheet[1..].map(cells => "{cells[0]} {cells[6]}") == halina_is_new[..5]
  tab.click("Batch as text")
  expect tab.downloads().map(file => file.name)
    == ["the-last-ferry-halina-pickups.csv", "the-last-ferry-halina-pickups.txt"]

  confirm(tab, unticked: "L0008")
  expect statuses(tab) == [
    "L0002 Recorded", "L0004 Recorded", "L0006 Recorded", "L0008 New", "L0010 Recorded",
    "L0012 New",
  ]
  expect cast(tab)[0] == "Halina 6 lines, 1 pickup"

  tab.click("Undo")
  expect statuses(tab) == halina_is_new and cast(tab)[0] == "Halina 6 lines, 5 pickups, batch open"
  tab.click("Cancel batch")
  expect statuses(tab) == halina_is_new and cast(tab)[0] == "Halina 6 lines, 5 pickups"
}

test "what's recorded is what the actor was given" {
  set_time_limit(120s)

  tab = open_sample()
  send(tab, "Halina")
  sent = ["Batch as text", "Batch as CSV"].map(button => download(tab, button))
  edit_row(tab, 4)
  tab.type("Words", "Only this letter. Burn it.")
  edit_row(tab, 10)
  tab.click("Delete row")
  edit_row(tab, 5)
  tab.type("Words", "Help me.")
  edit_row(tab, 1)
  for field in ["Title", "Story title"] { tab.type(field, "Karczma") }
  tab.reload()
  open_script(tab, "Halina")
  expect ["Batch as text", "Batch as CSV"].map(button => download(tab, button)) == sent

  confirm(tab)
  expect statuses(tab)
    == ["L0002 Recorded", "L0004 Changed", "L0006 Recorded", "L0008 Recorded", "L0012 New"]
  expect cut_codes(tab) == "L0010"
  send(tab, "Halina")
  expect download_sheet(tab, "Batch as CSV")[1..] == [
    [
      "L0004",
      "Halina",
      "Karczma",
      "Only this letter. Burn it.",
      "",
      "Player: Did he leave anything for me?",
      "Was Halina: Only this letter. Read it away from the window.",
    ],
  ]
}

test "a line's character and direction matter, and its place doesn't" {
  set_time_limit(120s)

  tab = open_sample()
  record(tab, "Halina")
  edit_row(tab, 6)
  tab.click("Move to a scene")
  tab.click(role(:menuitem, "The market"))
  tab.click("Move down")
  for (number, field, typed) in [
    (2, "Speaker", "halina "), (10, "Direction", "amused"), (8, "Speaker", "Wrona"),
  ] {
    edit_row(tab, number)
    tab.type(field, typed)
  }

  open_script(tab, "Wrona")
  expect statuses(tab)[..2] == ["L0008 Changed", "L0015 New"]
  open_script(tab, "halina")
  expect statuses(tab)
    == ["L0002 Recorded", "L0004 Recorded", "L0010 Changed", "L0012 New", "L0006 Recorded"]
  expect cast(tab)[0] == "halina 5 lines, 1 pickup" and cast(tab)[2] == "Wrona 6 lines, 6 pickups"

  edit_row(tab, 10)
  tab.type("Direction", "offended")
  open_script(tab, "halina")
  expect statuses(tab)[2] == "L0010 Recorded" and tab.is_disabled("Send pickups")
}

test "a line that's blank or can never be heard isn't a pickup, but keeps its recording" {
  set_time_limit(120s)

  tab = open_sample()
  record(tab, "Halina")
  edit_row(tab, 2)
  expect add_line(tab) == "L0043"
  open_script(tab, "Halina")
  expect statuses(tab)[1] == "L0043 New" and cast(tab)[0] == "Halina 7 lines, 0 pickups"

  edit_row(tab, 12)
  tab.click(css(".chip-remove[aria-label*=Password]"))
  send(tab, "Halina")
  expect sent_codes(tab) == "L0012"
  confirm(tab)
  edit_row(tab, 12)
  pick(tab, "Requires", "Password")
  open_script(tab, "Halina")
  expect tab.texts(css("tr:has(.badge) .line-code")) == ["L0012"]
  expect statuses(tab).last() == "L0012 Recorded" and cut_codes(tab) == ""
}

test "a script is filtered by status, and that doesn't narrow a batch" {
  set_time_limit(120s)

  tab = open_sample()
  send(tab, "Halina")
  confirm(tab, unticked: "L0008")
  edit_row(tab, 4)
  tab.type("Words", "Burn it.")
  open_script(tab, "Halina")
  tab.click("Filter by Status")
  for (status, codes) in [
    ("New", "L0008 L0012"), ("Changed", "L0004"), ("Recorded", "L0002 L0006 L0010"),
  ] {
    option = role(:checkbox, status)
    tab.click(option)
    expect tab.texts(css(".line-code")).join(" ") == codes
    if status != "Recorded" { tab.click(option) }
  }

  tab.press("escape")
  tab.click("Send pickups")
  expect sent_codes(tab) == "L0004 L0008"
}

test "a confirmation that's put off records nothing, and starts again with every line ticked" {
  tab = open_sample()
  send(tab, "Halina")
  tab.click("Confirm…")
  tab.click("Select L0004")
  expect tab.is_visible("Confirm 4 lines")
  tab.click("Not yet")
  expect statuses(tab) == halina_is_new
  tab.click("Confirm…")
  expect tab.count(css("dialog tbody :checked")) == 5 and tab.is_visible("Confirm 5 lines")
}

test "of two batches that have one line, the one that's confirmed last stands" {
  set_time_limit(120s)

  tab = open_sample()
  send(tab, "Wrona")
  give(tab, 15, "Staszek")
  record(tab, "Staszek")
  open_script(tab, "Wrona")
  confirm(tab)
  open_script(tab, "Staszek")
  expect statuses(tab) == ["L0015 Changed", "L0039 Recorded"]
  expect tab.texts(css(".was"))
    == ["Was Wrona (bored, and cold): Curfew, miss. Where are you off to?"]
  expect cast(tab)[2..4] == ["Staszek 2 lines, 1 pickup", "Wrona 4 lines, 0 pickups"]
}

test "the help explains the round from sending to confirming" {
  tab = open_sample()
  tab.click("How it works")
  steps = tab.texts(css("dialog ol li"))
  expect steps.size == 3 and steps[0].contains("Send pickups") and steps[2].contains("Confirm")
}

test "on a phone, a Changed line and its batch don't run off the side" {
  set_time_limit(120s)

  tab = open_sample()
  record(tab, "Staszek")
  edit_row(tab, 39)
  tab.type("Words", "Zośka!")
  send(tab, "Staszek")
  tab.resize(390, 1400)
  buttons = tab.bounding_boxes(css(".pickups button, .line-recording button"))
  expect buttons.size == 7 and buttons.all(box => box.x + box.width <= 390 - 16)
  tab.click("Confirm…")
  for part in ["html", ".scripts-screen", "dialog"] {
    expect not tab.overflows_horizontally(css(part))
  }
}
