// Undo and Redo by their keys, in text fields.
import test_tabs { BrowserTab, css }
import ./driving { make_edit, open_sample, type_at_end }

with test_tabs

fn words(tab: BrowserTab) -> Text { tab.texts(css(".outline .words")).join("|") }

test "Ctrl+Z takes back the last step, and never an earlier one in the title" {
  set_time_limit(120s)

  tab = open_sample()
  make_edit(tab, :new_story)
  tab.type("Story title", "Prom")
  for line in ["Pierwsza", "Druga"] {
    tab.type("Words", line)
    tab.press("enter")
  }

  for (keys, outline) in [
    ("ctrl+z", "Opening|Pierwsza|Druga|The end"),
    ("ctrl+z", "Opening|Pierwsza|(no words yet)|The end"),
    ("ctrl+shift+z", "Opening|Pierwsza|Druga|The end"),
    ("ctrl+shift+z", "Opening|Pierwsza|Druga|(no words yet)|The end"),
  ] {
    tab.press(keys)
    expect words(tab) == outline and tab.value("Story title") == "Prom"
    expect tab.is_focused("Words")
  }
}

test "Ctrl+Z in the search box doesn't take back typing in the title" {
  tab = open_sample()
  type_at_end(tab, "Story title", " ii")
  tab.click("Recording scripts")
  tab.press_in("Search", "ctrl+z")
  expect tab.value("Story title") == "The Last Ferry ii" and tab.is_focused("Search")
}
