// Helpers for the page tests.
import csv
import test_tabs { BrowserTab, css, open_blank_tab, role }
import ./rules/facts { Start }

// The window is tall, since the outline only draws the rows that are near the screen.
pub fn open_sample(browser: Str = "tab") -> BrowserTab {
  tab = open_blank_tab(browser: browser)
  tab.resize(1440, 2400)
  tab.visit("/")
  tab
}

pub fn row(number: Int, part: Str = ".words", prefix: Str = "L") -> Text {
  css("[data-row='{prefix}{number.zero_pad(4)}'] {part}")
}

pub fn row_count(tab: BrowserTab) -> Int { tab.count(css(".outline-row")) }

// Reads back how a row's lanes are drawn, as in "always never".
pub fn lanes(tab: BrowserTab, id: Int) -> Text {
  count = tab.count(row(id, ".lane"))
  List
    .filled_by(
      count,
      n => tab.attribute(row(id, ".lane:nth-child({n + 1})"), "data-truth") else "-",
    )
    .join(" ")
}

pub fn pick(tab: BrowserTab, field: Str, option: Str) {
  tab.type(field, option)
  tab.click(css("[role=option]", text: option))
  tab.press("escape")
}

// `type` would empty the field first.
pub fn type_at_end(tab: BrowserTab, field: Str, text: Str) {
  tab.press_in(field, "end")
  for char in text.chars {
    tab.press(if char == ' ' { "space" } else { "{char}" })
  }
}

pub fn set_start(tab: BrowserTab, fact: Str, start: Str) {
  tab.click(role(:tab, "Outline"))
  tab.click("Facts")
  tab.type("At the start, {fact}", start)
}

// Reads back the Facts panel, as in "False Either".
pub fn starts(tab: BrowserTab) -> Text {
  tab.click(role(:tab, "Outline"))
  tab.click("Facts")
  List
    .filled_by(tab.count(css(".fact")), n => {
      Start.from_name(tab.value(css(".fact:nth-child({n + 1}) select")))?.label else "?"
    })
    .join(" ")
}

pub fn problems(tab: BrowserTab) -> List<Text> { tab.texts(css(".problem .badge")) }

pub fn marked_problems(tab: BrowserTab) -> List<Text> {
  (codes, badges) = (tab.texts(css(".outline-row:has(.badge) .code")), problems(tab))
  expect codes.size == badges.size and tab.texts(css(".outline .badge")) == badges
  List.filled_by(codes.size, at => "{codes[at]} {badges[at]}")
}

pub const sample_problems: List<Text> = ["L0012 Unreachable", "L0027 Too early", "L0028 Dead end"]

pub fn from_menu(tab: BrowserTab, item: Str) {
  tab.click("Story")
  tab.click(item)
}

pub fn set_prefix(tab: BrowserTab, typed: Str) {
  tab.click("Story")
  tab.click(css("[role=menuitem]", showing: "Identifier prefix"))
  tab.type("Prefix", typed)
  tab.click("Set prefix")
}

pub fn open_as(prefix: Str) -> BrowserTab {
  tab = open_sample(browser: prefix)
  set_prefix(tab, prefix)
  tab
}

// Returns the new line's identifier.
pub fn add_line(tab: BrowserTab) -> Text {
  tab.click("Add line")
  tab.texts(css(".row-panel .code")).join(" ")
}

pub fn drop_file(tab: BrowserTab, contents: [u8]) {
  from_menu(tab, "Open a file…")
  tab.add_file("story.json", "application/json", contents)
  tab.drop_files(css(".drop-zone"), ["story.json"])
}

pub fn open_file(tab: BrowserTab, file: Str) {
  drop_file(tab, file)
  tab.click("Replace")
}

pub fn saved_file(tab: BrowserTab) -> Text {
  tab.click("Story")
  download(tab, "Save to a file")
}

pub fn edited(file: Str, old_text: Str, new_text: Str) -> Text {
  (before, after) = file.cut_text(old_text)
  before + new_text + (after else panic("the file doesn't have that text"))
}

pub fn with_second_row_as(file: Str, id: Str) -> Text {
  edited(file, "\"id\": 2,\n      \"depth", "\"id\": {id}, \"depth")
}

pub fn stored_story(tab: BrowserTab) -> Text {
  tab.stored(:unsent, "story") else panic("it's been saved")
}

pub fn fail_to_save(tab: BrowserTab) {
  tab.set_storage_full(true)
  tab.press_in("Story title", "end")
  tab.press("!")
  tab.set_storage_full(false)
}

pub fn clear_site_data(tab: BrowserTab, is_heard: Bool = true) {
  for key in tab.stored_keys(:unsent) { tab.store(:unsent, key, none, is_heard: is_heard) }
}

pub const lost_warning = "This story isn't saved, since the browser's copy was cleared or damaged. Your next edit saves it again."

pub const edit_refused = "Another tab has changed the story, so that edit wasn't made."

// Stores what another tab would after rewriting a word of the `earlier` story, and returns that. A
// tab that's frozen, or waiting behind the Back button, doesn't hear of it.
pub fn forge_save(
  tab: BrowserTab,
  earlier: Str,
  is_heard: Bool = true,
  rewrite: (Str, Str) = ("Halina", "Zofia"),
) -> ignorable Text {
  theirs = earlier.replace(rewrite.0, rewrite.1)
  tab.store(:unsent, "story", theirs, is_heard: is_heard)
  theirs
}

pub fn edit_row(tab: BrowserTab, number: Int, prefix: Str = "L") {
  tab.click(role(:tab, "Outline"))
  tab.click(row(number, prefix: prefix))
}

pub fn give(tab: BrowserTab, number: Int, name: Str) {
  edit_row(tab, number)
  tab.press_in("Speaker", "ctrl+a")
  tab.paste("Speaker", name)
  expect tab.value("Speaker") == name
}

pub fn open_script(tab: BrowserTab, name: Str) {
  tab.click("Recording scripts")
  tab.click(css(".cast [role=tab]", showing: name))
}

pub fn cast(tab: BrowserTab) -> List<Text> { tab.texts(css(".cast [role=tab]:not(:has(.cuts))")) }

// Reads back the open script, as in "L0002 New".
pub fn statuses(tab: BrowserTab) -> List<Text> {
  (codes, marks) = (tab.texts(css(".line-code")), tab.texts(css(".script td .status")))
  List.filled_by(codes.size, at => "{codes[at]} {marks[at]}")
}

pub fn cut_codes(tab: BrowserTab) -> Text {
  open_script(tab, "Cut lines")
  tab.texts(css(".line-code")).join(" ")
}

pub fn send(tab: BrowserTab, name: Str) {
  open_script(tab, name)
  tab.click("Send pickups")
}

pub fn confirm(tab: BrowserTab, unticked: Str? = none) {
  tab.click("Confirm…")
  if unticked is some(code) { tab.click("Select {code}") }
  tab.click(css("dialog .primary"))
}

pub fn record(tab: BrowserTab, name: Str) {
  send(tab, name)
  confirm(tab)
}

pub fn download(tab: BrowserTab, button: Str) -> Text {
  count = tab.downloads().size
  tab.click(button)
  tab.downloads()[count].text()
}

pub fn download_sheet(tab: BrowserTab, button: Str) -> List<List<Text>> {
  csv.rows(download(tab, button), ';')
}

// The fields that hold the story's text, while a line is selected. The last two are in Facts.
pub const story_fields: List<Text> = [
  "Story title",
  "Words",
  "Speaker",
  "Direction",
  "Name of fact 1",
  "Cue words for Password",
]

// The ways in which a writer can change the story.
pub type Edit =
  | retitle
  | rewrite
  | add_row
  | move_row
  | delete_row
  | add_fact
  | delete_fact
  | set_start
  | undo
  | redo
  | new_story
  | load_sample

// A branch is selected, and there's a step to undo and one to redo.
pub fn open_for_any_edit() -> BrowserTab {
  tab = open_sample()
  tab.click(row(3))
  for button in ["Move down", "Move up", "Undo"] { tab.click(button) }
  tab
}

pub fn make_edit(tab: BrowserTab, kind: Edit) {
  if kind is :add_fact | :delete_fact { tab.click("Facts") }
  match kind {
    :retitle => tab.type("Story title", "P")
    :rewrite => tab.type("Direction", "p")
    :add_row => tab.click("Add line")
    :move_row => tab.click("Move down")
    :delete_row => tab.click("Delete row")
    :add_fact => tab.click("Add fact")
    :delete_fact => tab.click("Delete Password")
    :set_start => set_start(tab, "Followed", "Either")
    :undo => tab.click("Undo")
    :redo => tab.click("Redo")
    :new_story => from_menu(tab, "New story")
    :load_sample => from_menu(tab, "Load the sample")
  }

  if kind is :new_story | :load_sample { tab.click("Replace") }
}
