// Work that's in a tab, but not in the browser's storage.
import json
import test_tabs { BrowserTab, css, role, wait }
import ./driving {
  Edit, add_line, forge_save, make_edit, open_file, open_for_any_edit, open_sample, open_script,
  record, row, saved_file, set_prefix, statuses, stored_story, story_fields, type_at_end,
}

with test_tabs

const refusal = "Another tab has changed the story, so that edit wasn't made."

fn fail_to_save(tab: BrowserTab) {
  tab.set_storage_full(true)
  tab.press_in("Story title", "end")
  tab.press("!")
  tab.set_storage_full(false)
}

fn row_count(tab: BrowserTab) -> Int { tab.count(css(".outline-row")) }

test "a tab that couldn't save keeps its own story, and leaves another's work alone" {
  set_time_limit(120s)

  (first, second) = (open_sample(), open_sample())
  fail_to_save(first)
  expect add_line(second) == "L0043"
  second.type("Words", "Saved in B")
  record(second, "Wrona")

  first.press_in("Story title", "?")
  expect first.value("Story title") == "The Last Ferry!" and first.is_visible(refusal)
  first.click("Undo")
  first.press_in("Story title", "ctrl+z")
  expect first.count(css(".toast")) == 3
  expect first.value("Story title") == "The Last Ferry!" and row_count(first) == 42
  file = saved_file(first)
  expect file.contains(`"title": "The Last Ferry!"`) and not file.contains("Saved in B")

  first.reload()
  for tab in [first, second] {
    open_script(tab, "Wrona")
    expect statuses(tab).count(status => status.ends_with("Recorded")) == 5
    tab.click(role(:tab, "Outline"))
    expect row_count(tab) == 43 and tab.count(role(:alert)) == 0
  }

  expect add_line(first) == "L0044"
}

test "if no other tab has saved, the next edit is saved with the one that couldn't be" {
  set_time_limit(120s)

  (first, second) = (open_sample(), open_sample())
  fail_to_save(first)
  expect first.count(role(:alert)) == 1
  first.press("?")
  expect first.count(role(:alert)) == 0 and second.value("Story title") == "The Last Ferry!?"
}

test "undoing a file that was too large to keep doesn't erase another tab's line" {
  set_time_limit(120s)

  (first, second) = (open_sample(), open_sample())
  open_file(first, saved_file(first).replace("offended", "o".repeat(6_000_000)))
  expect first.count(role(:alert)) == 1
  expect add_line(second) == "L0043"
  first.click("Undo")
  expect first.is_visible(refusal)
  first.reload()
  expect row_count(first) == 43
}

// Each edit is tried in turn, since one that's refused leaves the tab as it was.
fn expect_every_edit_refused(tab: BrowserTab, theirs: Str, mine: Str) {
  for kind in Edit.all {
    make_edit(tab, kind)
    expect (kind, tab.stored(:unsent, "story") == theirs) == (kind, true)
    expect (kind, saved_file(tab) == mine) == (kind, true)
    expect tab.is_visible(refusal) and tab.is_enabled("Undo") and tab.is_enabled("Redo")
    expect tab.texts(role(:alert)) == [
      "Another tab has saved a story, and this one isn't saved, so it can't be edited. "
        + "To keep it, use Story, Save to a file. A reload shows the other tab's.",
    ]
    wait(6s)
  }
}

test "no edit of unsaved work is saved over another tab's, or changes what can be rescued" {
  set_time_limit(120s)

  tab = open_for_any_edit()
  earlier = stored_story(tab)
  tab.set_storage_full(true)
  tab.type("Story title", "Prom")
  for kind in [Edit.add_row, :undo] { make_edit(tab, kind) }
  tab.set_storage_full(false)
  mine = saved_file(tab)

  theirs = forge_save(tab, earlier, is_heard: each(true, false))
  expect_every_edit_refused(tab, theirs, mine)
  tab.reload()
  expect tab.browser_messages() == ["Leave site?"] and saved_file(tab).contains("Zofia")
}

test "a field shows the story's own text after typing in it is refused, with one message" {
  set_time_limit(120s)

  tab = open_sample()
  tab.click(row(2))
  fail_to_save(tab)
  open_sample().type("Story title", "Theirs")
  for field in story_fields {
    if field == "Name of fact 1" { tab.click("Facts") }
    before = tab.value(field)
    type_at_end(tab, field, "xyz")
    expect (field, tab.value(field), tab.count(css(".toast"))) == (field, before, 1)
    wait(6s)
  }
}

const lost_warning = "This story isn't saved, since the browser's copy was cleared or damaged. Your next edit saves it again."

fn clear_site_data(tab: BrowserTab, is_heard: Bool = true) {
  for key in tab.stored_keys(:unsent) { tab.store(:unsent, key, none, is_heard: is_heard) }
}

test "a tab keeps its story, Undo, prefix and count when the site's data is cleared" {
  set_time_limit(120s)

  tab = open_sample()
  set_prefix(tab, "AK")
  expect add_line(tab) == "AK0043"
  clear_site_data(tab)
  expect row_count(tab) == 43 and tab.is_enabled("Undo")
  expect tab.texts(role(:alert)) == [lost_warning] and tab.stored_keys(:unsent).is_empty()
  expect add_line(tab) == "AK0044" and tab.count(role(:alert)) == 0
  tab.reload()
  expect row_count(tab) == 44 and add_line(tab) == "AK0045"
}

test "any edit saves the story and the prefix again, even if the tab never heard that they'd gone" {
  set_time_limit(120s)

  tab = open_for_any_edit()
  set_prefix(tab, "AK")
  is_heard = each(true, false)
  for kind in Edit.all {
    clear_site_data(tab, is_heard: is_heard)
    make_edit(tab, kind)
    expect (kind, json.equals(tab.stored(:unsent, "story") else "", saved_file(tab)))
      == (kind, true)
    expect tab.stored(:unsent, "prefix") == `"AK"` and tab.count(role(:alert)) == 0
    expect not tab.is_visible(refusal)
    wait(2s)  // Chromium allows only ten downloads in a row.
  }
}

test "undoing back to the sample saves it, after the site's data was cleared" {
  tab = open_sample()
  tab.type("Story title", "P")
  clear_site_data(tab)
  tab.click("Undo")
  expect json.equals(tab.stored(:unsent, "story") else "", saved_file(tab))
  expect tab.count(role(:alert)) == 0
}

// The ways in which a tab's story can leave storage, other than by an edit of it in another tab.
type Loss = cleared | cleared_unheard | damaged

test "a tab never drops a story that has left storage, or saves over the next one there" {
  set_time_limit(120s)

  tab = open_for_any_edit()
  earlier = stored_story(tab)
  mine = saved_file(tab)

  loss = each(Loss.all)
  is_heard = loss != :cleared_unheard
  if loss == :damaged {
    tab.store(:unsent, "story", "\{")
  } else {
    clear_site_data(tab, is_heard: is_heard)
  }

  theirs = forge_save(tab, earlier, is_heard: is_heard)
  expect_every_edit_refused(tab, theirs, mine)
}

test "a tab whose saved story is damaged keeps its own, and its next edit sets the damage aside" {
  tab = open_sample()
  expect add_line(tab) == "L0043"
  tab.store(:unsent, "story", "\{")
  expect tab.texts(role(:alert)) == [lost_warning] and add_line(tab) == "L0044"
  tab.reload()
  expect row_count(tab) == 44 and tab.stored(:unsent, "story.unread") == "\{"
}

test "of two tabs whose data is cleared, the first to edit saves, and the other is refused" {
  set_time_limit(120s)

  (first, second) = (open_sample(), open_sample())
  set_prefix(first, "AK")
  expect add_line(first) == "AK0043"
  clear_site_data(first)
  expect second.texts(role(:alert)) == [lost_warning] and add_line(second) == "AK0044"
  first.click("Add line")
  expect first.is_visible(refusal) and row_count(first) == 43
  first.reload()
  expect row_count(first) == 44 and add_line(first) == "AK0045"
}

test "a prefix that's chosen after the data was cleared isn't saved over" {
  tab = open_sample()
  set_prefix(tab, "AK")
  clear_site_data(tab)
  tab.store(:unsent, "prefix", `"MB"`, is_heard: each(true, false))
  tab.type("Story title", "P")
  expect tab.stored(:unsent, "prefix") == `"MB"` and add_line(tab) == "MB0043"
}

test "a tab that only has the sample has nothing to keep" {
  set_time_limit(120s)

  tab = open_sample()
  if each(true, false) {
    tab.store(:unsent, "story", "\{")
    expect tab.has_text(role(:alert), "couldn't be read")
  }

  clear_site_data(tab)
  expect tab.count(role(:alert)) == 0
  open_sample().type("Story title", "Theirs")
  expect tab.value("Story title") == "Theirs" and add_line(tab) == "L0043"
}
