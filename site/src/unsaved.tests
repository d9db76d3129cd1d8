// Work that's in a tab, but not in the browser's storage.
import json
import test_tabs { role, wait }
import ./driving {
  Edit, add_line, clear_site_data, edit_refused, lost_warning, make_edit, open_for_any_edit,
  open_sample, row_count, saved_file, set_prefix,
}

with test_tabs

test "a tab keeps its story, Undo, prefix and count when the site's data is cleared" {
  set_time_limit(120s)

  tab = open_sample()
  set_prefix(tab, "AK")
  expect add_line(tab) == "AK0043"
  clear_site_data(tab)
  expect row_count(tab) == 43 and tab.is_enabled("Undo")
  expect tab.texts(role(:alert)) == [lost_warning] and tab.stored_keys(:unsent).is_empty()
  expect add_line(tab) == "AK0044" and tab.count(role(:alert)) == 0
  tab.reload()
  expect row_count(tab) == 44 and add_line(tab) == "AK0045"
}

test "any edit saves the story and the prefix again, even if the tab never heard that they'd gone" {
  set_time_limit(120s)

  tab = open_for_any_edit()
  set_prefix(tab, "AK")
  is_heard = each(true, false)
  for kind in Edit.all {
    clear_site_data(tab, is_heard: is_heard)
    make_edit(tab, kind)
    expect (kind, json.equals(tab.stored(:unsent, "story") else "", saved_file(tab)))
      == (kind, true)
    expect tab.stored(:unsent, "prefix") == `"AK"` and tab.count(role(:alert)) == 0
    expect not tab.is_visible(edit_refused)
    wait(2s)  // Chromium allows only ten downloads in a row.
  }
}

test "undoing back to the sample saves it, after the site's data was cleared" {
  tab = open_sample()
  tab.type("Story title", "P")
  clear_site_data(tab)
  tab.click("Undo")
  expect json.equals(tab.stored(:unsent, "story") else "", saved_file(tab))
  expect tab.count(role(:alert)) == 0
}

test "a tab whose saved story is damaged keeps its own, and its next edit sets the damage aside" {
  tab = open_sample()
  expect add_line(tab) == "L0043"
  tab.store(:unsent, "story", "\{")
  expect tab.texts(role(:alert)) == [lost_warning] and add_line(tab) == "L0044"
  tab.reload()
  expect row_count(tab) == 44 and tab.stored(:unsent, "story.unread") == "\{"
}

test "a tab that only has the sample has nothing to keep" {
  set_time_limit(120s)

  tab = open_sample()
  if each(true, false) {
    tab.store(:unsent, "story", "\{")
    expect tab.has_text(role(:alert), "couldn't be read")
  }

  clear_site_data(tab)
  expect tab.count(role(:alert)) == 0
  open_sample().type("Story title", "Theirs")
  expect tab.value("Story title") == "Theirs" and add_line(tab) == "L0043"
}
