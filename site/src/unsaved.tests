// Work that's in a tab, but not in the browser's storage.
import test_tabs { BrowserTab, css, role }
import ./driving { add_line, open_file, open_sample, open_script, record, saved_file, statuses }

with test_tabs

const refusal = "Another tab has changed the story, so that edit wasn't made."

fn fail_to_save(tab: BrowserTab) {
  tab.set_storage_full(true)
  tab.press_in("Story title", "end")
  tab.press("!")
  tab.set_storage_full(false)
}

fn row_count(tab: BrowserTab) -> Int { tab.count(css(".outline-row")) }

test "a tab that couldn't save keeps its own story, and leaves another's work alone" {
  set_time_limit(120s)

  (first, second) = (open_sample(), open_sample())
  fail_to_save(first)
  expect add_line(second) == "L0043"
  second.type("Words", "Saved in B")
  record(second, "Wrona")

  first.press_in("Story title", "?")
  expect first.value("Story title") == "The Last Ferry!" and first.is_visible(refusal)
  first.click("Undo")
  expect first.value("Story title") == "The Last Ferry!" and row_count(first) == 42
  file = saved_file(first)
  expect file.contains(`"title": "The Last Ferry!"`) and not file.contains("Saved in B")

  first.reload()
  for tab in [first, second] {
    open_script(tab, "Wrona")
    expect statuses(tab).count(status => status.ends_with("Recorded")) == 5
    tab.click(role(:tab, "Outline"))
    expect row_count(tab) == 43 and tab.count(role(:alert)) == 0
  }

  expect add_line(first) == "L0044"
}

test "if no other tab has saved, the next edit is saved with the one that couldn't be" {
  set_time_limit(120s)

  (first, second) = (open_sample(), open_sample())
  fail_to_save(first)
  expect first.count(role(:alert)) == 1
  first.press("?")
  expect first.count(role(:alert)) == 0 and second.value("Story title") == "The Last Ferry!?"
}

test "undoing a file that was too large to keep doesn't erase another tab's line" {
  set_time_limit(120s)

  (first, second) = (open_sample(), open_sample())
  open_file(first, saved_file(first).replace("offended", "o".repeat(6_000_000)))
  expect first.count(role(:alert)) == 1
  expect add_line(second) == "L0043"
  first.click("Undo")
  expect first.is_visible(refusal)
  first.reload()
  expect row_count(first) == 43
}
