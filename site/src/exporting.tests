import csv
import test_tabs { BrowserTab, css, role }
import ./driving {
  cast, download, edit_row, from_menu, give, make_edit, open_sample, open_script, row,
}

with test_tabs

test "the cast is listed in order of appearance, with their lines and pickups" {
  tab = open_sample()
  open_script(tab, "Staszek")
  expect cast(tab) == [
    "Halina 6 lines, 5 pickups",
    "Player 12 lines, 12 pickups",
    "Wrona 5 lines, 5 pickups",
    "Błażej 6 lines, 6 pickups",
    "Staszek 1 line, 1 pickup",
  ]
  expect tab.texts(css("hgroup p")) == ["1 line, 6 words"]
    and tab.texts(css(".direction")) == ["(from the far bank)"]
}

test "a line in a shared scene is in the script once, with each way into it" {
  tab = open_sample()
  open_script(tab, "Błażej")
  expect tab.texts(css(".line-code")) == ["L0025", "L0026", "L0027", "L0029", "L0032", "L0038"]
  expect tab.texts(css(".lead-ins"))[0].words().list().join(" ")
    == [
      "Halina: Tell the ferryman that the heron flies at night.",
      "Halina: Take my ring. I've no more use for it.",
      "Wrona: Odd. The doctor lives the other way.",
      "Wrona: Śliwowica? I never saw you.",
    ].join(" ")
}

test "a download has the character's lines, under the identifiers that they had before a move" {
  tab = open_sample()
  tab.click(row(38))
  tab.click("Move to a scene")
  tab.click(role(:menuitem, "The landing"))
  open_script(tab, "Błażej")
  for button in ["Download script", "Download CSV", "Whole cast as CSV"] { tab.click(button) }
  files = tab.downloads()
  expect files.map(file => file.name)
    == ["the-last-ferry-błażej.txt", "the-last-ferry-błażej.csv", "the-last-ferry-cast.csv"]

  codes = "L0038 L0025 L0026 L0027 L0029 L0032"
  expect files[0].text().lines().filter(line => line.starts_with("L0")).join(" ") == codes
  expect csv.rows(files[1].text(), ';').map(cells => cells[0]).join(" ") == "ID {codes}"
  expect csv.rows(files[2].text(), ';').size == 1 + 30
}

test "a line that can never be heard is flagged, and leads back to the outline" {
  tab = open_sample()
  open_script(tab, "Halina")
  expect tab.texts(css("tr:has(.badge) .line-code")) == ["L0012"]
  tab.click("L0012")
  expect tab.value("Words") == "My secret and my ring. That's all I own."
}

test "Excel with Polish settings reads each sheet as seven columns" {
  words = `Idź; nie wracaj, "proszę".`
  tab = open_sample()
  tab.click(row(2))
  tab.click("Add line")
  tab.type("Words", words)
  open_script(tab, "Halina")
  expect cast(tab)[0] == "Halina 7 lines, 6 pickups"
  tab.click(each("Download CSV", "Whole cast as CSV"))
  file = tab.downloads()[0]
  expect file.body.starts_with("\u{feff}")

  sheet = csv.rows(file.text(), ';')
  expect sheet.all(cells => cells.size == 7)
  expect sheet[0].join("|") == "ID|Character|Scene|Line|Direction|Comes after|Note"
  expect sheet.filter(cells => cells[3] == words).map(cells => cells[0]) == ["L0043"]
}

fn shown_script(tab: BrowserTab) -> Text {
  tab.click("Recording scripts")
  tab.texts(css(".script h2")).join("|")
}

test "the chosen script stays chosen, and the first stands in while its character is gone" {
  set_time_limit(120s)

  tab = open_sample()
  expect shown_script(tab) == "Halina"
  open_script(tab, "Cut lines")
  tab.click(role(:tab, "Outline"))
  expect shown_script(tab) == "Cut lines"

  open_script(tab, "Staszek")
  give(tab, 39, "STASZEK")
  expect shown_script(tab) == "STASZEK"
  give(tab, 39, "player")
  expect shown_script(tab) == "Halina" and cast(tab)[1] == "Player 13 lines, 13 pickups"
  expect cast(tab).map(member => Text(member.cut(' ').0)) == ["Halina", "Player", "Wrona", "Błażej"]
  tab.click("Undo")
  expect tab.texts(css(".script h2")) == ["STASZEK"]
}

test "whatever is left blank has a stand-in, on the page and in the downloads" {
  set_time_limit(120s)

  tab = open_sample()
  make_edit(tab, :new_story)
  make_edit(tab, :add_fact)
  edit_row(tab, 43)
  tab.type("Title", "")
  expect tab.texts(css(".lane-name")) == ["Fact 1"]
  expect tab.texts(css(".outline .says"))
    == ["Untitled scene", "Unassigned (no words yet)", "The end"]

  from_menu(tab, "Save to a file")
  tab.click("Recording scripts")
  expect download(tab, "Download script")
    == "\nRecording script for Unassigned\n\n== Untitled scene ==\n\nL0044\n  (no words yet)\n"
  expect tab.downloads().map(file => file.name) == ["untitled.json", "unassigned.txt"]
}
