import test_tabs { open_tab, role }
import ./driving { open_sample }

with test_tabs

test "a change outlasts a reload" {
  tab = open_sample()
  tab.type("Story title", "Ostatni prom")
  tab.reload()
  expect tab.value("Story title") == "Ostatni prom"
}

test "a burst of typing is one step to undo and redo" {
  tab = open_sample()
  tab.type("Story title", "Prom")
  tab.type("Story title", "Ostatni prom")
  tab.click("Undo")
  expect tab.value("Story title") == "The Last Ferry" and tab.is_disabled("Undo")
  tab.click("Redo")
  expect tab.value("Story title") == "Ostatni prom" and tab.is_disabled("Redo")
}

test "Undo can't erase what another tab wrote" {
  first = open_sample()
  first.type("Story title", "Mine")
  open_tab("/").type("Story title", "Theirs")
  expect first.value("Story title") == "Theirs" and first.is_disabled("Undo")
}

test "the page says so if the saved story is damaged" {
  tab = open_sample()
  tab.store(:unsent, "story", "\{")
  tab.reload()
  expect tab.has_text(role(:alert), "couldn't be read")
}
