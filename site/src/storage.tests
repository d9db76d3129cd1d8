// The browser's storage: what's kept there, and what a tab does if it's full, cleared or damaged.
import json
import test_tabs { css, role, wait }
import ./driving {
  Edit, add_line, clear_site_data, download, edit_refused, from_menu, lost_warning, make_edit,
  open_for_any_edit, open_sample, pick, row, row_count, saved_file, set_prefix, stored_story,
  type_at_end,
}

with test_tabs

const failed_warning =
  "This browser couldn't save your changes. To keep them, use Story, Save to a file."

test "a change outlasts a reload" {
  tab = open_sample()
  tab.type("Story title", "Ostatni prom")
  tab.reload()
  expect tab.value("Story title") == "Ostatni prom"
}

test "marks that were picked, replaced and deleted with their fact outlast a reload" {
  set_time_limit(120s)

  tab = open_sample()
  tab.click(row(2))
  for field in ["Requires", "Sets", "Mentions"] { pick(tab, field, "Password") }
  pick(tab, "Sets", "Followed")
  pick(tab, "Sets", "not Followed")
  tab.click("Facts")
  tab.click("Delete Password")
  before = tab.texts(css(".outline-row"))
  tab.reload()
  expect tab.texts(row(2, ".mark")) == ["clears Followed"]
  expect tab.texts(css(".outline-row")) == before
}

test "a writer whose saves fail is warned, and can still write and save to a file" {
  tab = open_sample()
  tab.set_storage_full(true)
  tab.click("Add line")
  tab.type("Words", "Tak.")
  expect tab.count(role(:alert)) == 1 and not tab.is_visible("Dismiss")
  from_menu(tab, "Save to a file")
  expect tab.downloads()[0].text().contains(`"Tak."`)
}

test "the page warns, and asks before it's left, for just as long as anything is unsaved" {
  set_time_limit(120s)

  tab = open_for_any_edit()
  tab.set_storage_full(true)
  for kind in Edit.all {
    make_edit(tab, kind)
    expect tab.texts(role(:alert)) == [failed_warning]
  }

  has_room = each(true, false)
  tab.set_storage_full(not has_room)
  tab.type("Story title", "Prom")
  expect tab.count(role(:alert)) == (if has_room { 0 } else { 1 })
  tab.reload()
  expect (tab.value("Story title") == "Prom") == has_room
  expect tab.browser_messages().has("Leave site?") == not has_room
}

test "a prefix that can't be saved is used, with a warning" {
  tab = open_sample()
  tab.set_storage_full(true)
  set_prefix(tab, "AK")
  expect tab.is_visible("This browser couldn't save your prefix, so a reload will lose it.")
  expect add_line(tab) == "AK0043"
}

test "a tab keeps its story, Undo, prefix and count when the site's data is cleared" {
  set_time_limit(120s)

  tab = open_sample()
  set_prefix(tab, "AK")
  expect add_line(tab) == "AK0043"
  clear_site_data(tab)
  expect row_count(tab) == 43 and tab.is_enabled("Undo")
  expect tab.texts(role(:alert)) == [lost_warning] and tab.stored_keys(:unsent).is_empty()
  expect add_line(tab) == "AK0044" and tab.count(role(:alert)) == 0
  tab.reload()
  expect row_count(tab) == 44 and add_line(tab) == "AK0045"
}

test "any edit saves the story and the prefix again, even if the tab never heard that they'd gone" {
  set_time_limit(120s)

  tab = open_for_any_edit()
  set_prefix(tab, "AK")
  is_heard = each(true, false)
  for kind in Edit.all {
    clear_site_data(tab, is_heard: is_heard)
    make_edit(tab, kind)
    expect (kind, json.equals(tab.stored(:unsent, "story") else "", saved_file(tab)))
      == (kind, true)
    expect tab.stored(:unsent, "prefix") == `"AK"` and tab.count(role(:alert)) == 0
    expect not tab.is_visible(edit_refused)
    wait(2s)  // Chromium allows only ten downloads in a row.
  }
}

test "undoing back to the sample saves it, after the site's data was cleared" {
  tab = open_sample()
  tab.type("Story title", "P")
  clear_site_data(tab)
  tab.click("Undo")
  expect json.equals(tab.stored(:unsent, "story") else "", saved_file(tab))
  expect tab.count(role(:alert)) == 0
}

test "a tab that only has the sample has nothing to keep" {
  set_time_limit(120s)

  tab = open_sample()
  if each(true, false) {
    tab.store(:unsent, "story", "\{")
    expect tab.has_text(role(:alert), "couldn't be read")
  }

  clear_site_data(tab)
  expect tab.count(role(:alert)) == 0
  open_sample().type("Story title", "Theirs")
  expect tab.value("Story title") == "Theirs" and add_line(tab) == "L0043"
}

test "a tab whose saved story is damaged keeps its own, and its next edit sets the damage aside" {
  tab = open_sample()
  expect add_line(tab) == "L0043"
  tab.store(:unsent, "story", "\{")
  expect tab.texts(role(:alert)) == [lost_warning] and add_line(tab) == "L0044"
  tab.reload()
  expect row_count(tab) == 44 and tab.stored(:unsent, "story.unread") == "\{"
}

test "the page says so if the saved story is damaged" {
  tab = open_sample()
  tab.store(:unsent, "story", "\{")
  tab.reload()
  expect tab.has_text(role(:alert), "couldn't be read")
}

test "a failed save is warned of above an unreadable story, and a good save ends both warnings" {
  set_time_limit(120s)

  unreadable_warning = "The story saved in this browser couldn't be read, so this is the sample. "
    + "The Story menu can download what was saved."
  tab = open_sample()
  tab.store(:unsent, "story", "\{")
  tab.reload()
  expect tab.texts(role(:alert)) == [unreadable_warning]

  tab.set_storage_full(true)
  type_at_end(tab, "Story title", "!")
  expect tab.texts(role(:alert)) == [failed_warning, unreadable_warning]
  expect tab.texts(css(".alert.danger")) == [failed_warning]
  expect tab.texts(css(".alert.warning")) == [unreadable_warning]

  tab.set_storage_full(false)
  type_at_end(tab, "Story title", "?")
  expect tab.value("Story title") == "The Last Ferry!?" and tab.count(role(:alert)) == 0
  tab.click("Story")
  expect download(tab, "Download the unreadable story") == "\{"
}

test "a saved story that can't be read can be downloaded" {
  tab = open_sample()
  tab.store(:unsent, "story", `{"title": "Ostatni prom", "rows": [`)
  tab.reload()
  from_menu(tab, "Download the unreadable story")
  expect tab.downloads().map(file => file.text()) == [`{"title": "Ostatni prom", "rows": [`]
}

test "the latest unreadable story is on offer, whatever has been saved over it" {
  set_time_limit(120s)

  tab = open_sample()
  tab.click("Story")
  expect not tab.is_visible("Download the unreadable story")
  tab.press("escape")
  tab.type("Story title", "P")
  good = stored_story(tab)
  for damaged in [
    "Żaneta",
    good.first_bytes(900),
    good.replace(`"id":3,"depth"`, `"id":2,"depth"`),
  ] {
    tab.store(:unsent, "story", damaged)
    tab.reload()
    for step in 0..3 {
      if step == 1 { tab.click("Add line") }
      if step == 2 { tab.reload() }
      from_menu(tab, "Download the unreadable story")
      expect tab.downloads().last()?.text() == damaged
    }
  }
}
