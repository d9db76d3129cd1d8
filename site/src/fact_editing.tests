import test_tabs { css }
import ./driving { lanes, open_sample, pick, problems, row }

with test_tabs

test "each fact says how it's used" {
  tab = open_sample()
  tab.click("Facts")
  expect tab.texts(css(".fact .hint")) == [
    "Changed by 1 row, required by 1, mentioned by 3",
    "Changed by 1 row, required by 2, mentioned by 2",
    "Changed by 2 rows, required by 2, mentioned by 3",
    "Changed by 1 row, required by 2, mentioned by 0",
  ]
}

test "a new fact gets a lane, and its cue words find mentions" {
  tab = open_sample()
  tab.click("Facts")
  tab.click("Add fact")
  expect tab.is_focused("Name of fact 5")
  tab.type("Name of fact 5", "Zna rzekę")
  tab.type("Cue words for Zna rzekę", "WISŁ*")
  expect tab.texts(css(".lane-name")).last() == "Zna rzekę"
    and tab.texts(row(38, ".badge")) == ["Too early"]
  tab.click(row(2))
  pick(tab, "Sets", "Zna rzekę")
  expect lanes(tab, 38) == "always sometimes never never always"
    and tab.count(row(38, ".badge")) == 0
}

test "deleting a fact takes it off every row" {
  tab = open_sample()
  tab.click("Facts")
  tab.click("Delete Password")
  expect tab.texts(row(12, ".mark")) == ["if Has ring"]
    and lanes(tab, 12) == "always sometimes never"
  expect problems(tab) == ["Too early", "Too early"]
  tab.click("Undo")
  expect problems(tab) == ["Unreachable", "Too early", "Dead end"]
}

test "the page says when there's no room for another fact" {
  tab = open_sample()
  tab.click("Facts")
  for _ in 4..10 { tab.click("Add fact") }
  expect tab.is_disabled("Add fact") and tab.is_visible("A story can have up to 10 facts.")
}
