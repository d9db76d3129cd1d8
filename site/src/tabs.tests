// Several tabs that share one browser's storage.
import test_tabs { BrowserTab, css, open_tab, role, wait }
import ./driving {
  Edit, add_line, clear_site_data, edit_refused, fail_to_save, forge_save, from_menu, lost_warning,
  make_edit, open_file, open_for_any_edit, open_sample, open_script, record, row, row_count,
  saved_file, send, set_prefix, statuses, stored_story, story_fields, type_at_end,
}

with test_tabs

test "Undo can't erase what another tab wrote" {
  first = open_sample()
  first.type("Story title", "Mine")
  open_tab("/").type("Story title", "Theirs")
  expect first.value("Story title") == "Theirs" and first.is_disabled("Undo")
}

test "an identifier that another tab gives out while a story is being replaced stays used" {
  set_time_limit(120s)

  (first, second) = (open_sample(), open_sample())
  expect add_line(first) == "L0043"
  from_menu(first, "Load the sample")
  expect add_line(second) == "L0044"
  first.click("Replace")
  expect add_line(first) == "L0045"
  expect add_line(second) == "L0046"
}

test "tabs share the prefix and the count, even if one hasn't heard of a change" {
  set_time_limit(120s)

  (first, second) = (open_sample(), open_sample())
  set_prefix(first, "AK")
  expect add_line(second) == "AK0043" and add_line(first) == "AK0044"
  first.store(:unsent, "prefix", `"MB"`, is_heard: false)
  if each(true, false) {
    expect add_line(first) == "MB0045"
  } else {
    make_edit(first, Edit.new_story)
    expect first.texts(css(".outline .code")) == ["MB0046"]
  }
}

test "a confirmation doesn't pass to a batch that another tab has sent in its place" {
  set_time_limit(120s)

  (first, second) = (open_sample(), open_sample())
  send(first, "Staszek")
  first.click("Confirm…")
  expect first.is_visible("Confirm 1 line")
  forge_save(second, stored_story(first), rewrite: ("Zośka?", "Zosiu?"))
  expect not first.is_visible("Confirm 1 line") and first.is_visible("Confirm…")
}

test "a tab that missed another's save doesn't write over it" {
  tab = open_sample()
  tab.type("Story title", "Prom")
  forge_save(tab, stored_story(tab), is_heard: false)
  tab.click("Add line")
  tab.reload()
  expect tab.texts(row(2, ".speaker")) == ["Zofia"]
}

test "any edit of a story that's out of date is refused, and the tab catches up" {
  set_time_limit(120s)

  tab = open_for_any_edit()
  theirs = forge_save(tab, stored_story(tab), is_heard: false)
  make_edit(tab, each(Edit.all))
  expect tab.stored(:unsent, "story") == theirs
  expect tab.texts(row(2, ".speaker")) == ["Zofia"]
  expect tab.texts(css("[aria-selected=true] .code")) == ["L0003"]
  expect tab.is_disabled("Undo") and tab.is_disabled("Redo")
  expect tab.is_visible(edit_refused)
  expect tab.count(css(".toast")) == 1
}

test "a tab that missed another's save can't send, confirm or drop anything" {
  set_time_limit(120s)

  tab = open_sample()
  record(tab, "Staszek")
  send(tab, "Halina")
  (name, buttons) = each(
    ("Wrona", "Send pickups"),
    ("Halina", "Confirm…|Confirm 5 lines"),
    ("Halina", "Cancel batch"),
    ("Staszek", "Retake L0039"),
  )
  open_script(tab, name)
  theirs = forge_save(tab, stored_story(tab), is_heard: false, rewrite: ("Curfew", "Halt"))
  for button in buttons.split('|') { tab.click(button) }
  expect tab.stored(:unsent, "story") == theirs
  expect tab.is_visible(edit_refused)
}

test "a tab that couldn't save keeps its own story, and leaves another's work alone" {
  set_time_limit(120s)

  (first, second) = (open_sample(), open_sample())
  fail_to_save(first)
  expect add_line(second) == "L0043"
  second.type("Words", "Saved in B")
  record(second, "Wrona")

  first.press_in("Story title", "?")
  expect first.value("Story title") == "The Last Ferry!" and first.is_visible(edit_refused)
  first.click("Undo")
  first.press_in("Story title", "ctrl+z")
  expect first.count(css(".toast")) == 3
  expect first.value("Story title") == "The Last Ferry!" and row_count(first) == 42
  file = saved_file(first)
  expect file.contains(`"title": "The Last Ferry!"`) and not file.contains("Saved in B")

  first.reload()
  for tab in [first, second] {
    open_script(tab, "Wrona")
    expect statuses(tab).count(status => status.ends_with("Recorded")) == 5
    tab.click(role(:tab, "Outline"))
    expect row_count(tab) == 43 and tab.count(role(:alert)) == 0
  }

  expect add_line(first) == "L0044"
}

test "if no other tab has saved, the next edit is saved with the one that couldn't be" {
  set_time_limit(120s)

  (first, second) = (open_sample(), open_sample())
  fail_to_save(first)
  expect first.count(role(:alert)) == 1
  first.press("?")
  expect first.count(role(:alert)) == 0 and second.value("Story title") == "The Last Ferry!?"
}

test "undoing a file that was too large to keep doesn't erase another tab's line" {
  set_time_limit(120s)

  (first, second) = (open_sample(), open_sample())
  open_file(first, saved_file(first).replace("offended", "o".repeat(6_000_000)))
  expect first.count(role(:alert)) == 1
  expect add_line(second) == "L0043"
  first.click("Undo")
  expect first.is_visible(edit_refused)
  first.reload()
  expect row_count(first) == 43
}

// Each edit is tried in turn, since one that's refused leaves the tab as it was.
fn expect_every_edit_refused(tab: BrowserTab, theirs: Str, mine: Str) {
  for kind in Edit.all {
    make_edit(tab, kind)
    expect (kind, tab.stored(:unsent, "story") == theirs) == (kind, true)
    expect (kind, saved_file(tab) == mine) == (kind, true)
    expect tab.is_visible(edit_refused) and tab.is_enabled("Undo") and tab.is_enabled("Redo")
    expect tab.texts(role(:alert)) == [
      "Another tab has saved a story, and this one isn't saved, so it can't be edited. "
        + "To keep it, use Story, Save to a file. A reload shows the other tab's.",
    ]
    wait(6s)
  }
}

test "no edit of unsaved work is saved over another tab's, or changes what can be rescued" {
  set_time_limit(120s)

  tab = open_for_any_edit()
  earlier = stored_story(tab)
  tab.set_storage_full(true)
  tab.type("Story title", "Prom")
  for kind in [Edit.add_row, :undo] { make_edit(tab, kind) }
  tab.set_storage_full(false)
  mine = saved_file(tab)

  theirs = forge_save(tab, earlier, is_heard: each(true, false))
  expect_every_edit_refused(tab, theirs, mine)
  tab.reload()
  expect tab.browser_messages() == ["Leave site?"] and saved_file(tab).contains("Zofia")
}

test "a field shows the story's own text after typing in it is refused, with one message" {
  set_time_limit(120s)

  tab = open_sample()
  tab.click(row(2))
  fail_to_save(tab)
  open_sample().type("Story title", "Theirs")
  for field in story_fields {
    if field == "Name of fact 1" { tab.click("Facts") }
    before = tab.value(field)
    type_at_end(tab, field, "xyz")
    expect (field, tab.value(field), tab.count(css(".toast"))) == (field, before, 1)
    wait(6s)
  }
}

// The ways in which a tab's story can leave storage, other than by an edit of it in another tab.
type Loss = cleared | cleared_unheard | damaged

test "a tab never drops a story that has left storage, or saves over the next one there" {
  set_time_limit(120s)

  tab = open_for_any_edit()
  earlier = stored_story(tab)
  mine = saved_file(tab)

  loss = each(Loss.all)
  is_heard = loss != :cleared_unheard
  if loss == :damaged {
    tab.store(:unsent, "story", "\{")
  } else {
    clear_site_data(tab, is_heard: is_heard)
  }

  theirs = forge_save(tab, earlier, is_heard: is_heard)
  expect_every_edit_refused(tab, theirs, mine)
}

test "of two tabs whose data is cleared, the first to edit saves, and the other is refused" {
  set_time_limit(120s)

  (first, second) = (open_sample(), open_sample())
  set_prefix(first, "AK")
  expect add_line(first) == "AK0043"
  clear_site_data(first)
  expect second.texts(role(:alert)) == [lost_warning] and add_line(second) == "AK0044"
  first.click("Add line")
  expect first.is_visible(edit_refused) and row_count(first) == 43
  first.reload()
  expect row_count(first) == 44 and add_line(first) == "AK0045"
}

test "a prefix that's chosen after the data was cleared isn't saved over" {
  tab = open_sample()
  set_prefix(tab, "AK")
  clear_site_data(tab)
  tab.store(:unsent, "prefix", `"MB"`, is_heard: each(true, false))
  tab.type("Story title", "P")
  expect tab.stored(:unsent, "prefix") == `"MB"` and add_line(tab) == "MB0043"
}
