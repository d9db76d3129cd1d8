import test_tabs { BrowserTab, css, role }
import ./driving { lanes, open_sample, problems, row }

with test_tabs

fn level(tab: BrowserTab, id: Int) -> Text? {
  tab.attribute(css("[role=treeitem]:has([data-row='L{id.zero_pad(4)}'])"), "aria-level")
}

test "a new reply with a line and an ending mends the dead end" {
  tab = open_sample()
  tab.click(row(34))
  tab.click("Add reply")
  expect tab.is_focused("Words")
  tab.type("Words", "Then I'll swim.")
  tab.press("enter")
  expect tab.is_focused("Words") and tab.value("Words") == "" and tab.value("Speaker") == "Wrona"
  expect tab.count(row(28, ".badge")) == 0 and tab.texts(row(44, ".badge")) == ["Dead end"]
  tab.click("Add ending")
  expect [43, 44, 45].map(id => level(tab, id)) == ["2", "3", "3"]
  expect problems(tab) == ["Unreachable", "Too early"]
}

test "a line that's moved keeps its identifier, and arrives with other facts" {
  tab = open_sample()
  tab.click(row(27))
  tab.click("Move to a scene")
  tab.click(role(:menuitem, "The crossing"))
  tab.click("Move down")
  expect tab.texts(css(".outline .code")).join(" ").ends_with("L0038 L0027 L0039 L0040 L0041")
  expect lanes(tab, 27) == "always sometimes never never"
  expect problems(tab) == ["Unreachable", "Dead end"]
}

test "a row can be dragged into a branch" {
  tab = open_sample()
  tab.drag(row(12), row(7))
  expect level(tab, 12) == "4" and lanes(tab, 12) == "always never always never"
  tab.click("Outdent")
  expect level(tab, 12) == "3"
  tab.click("Undo")
  tab.click("Undo")
  expect level(tab, 12) == "2" and tab.is_disabled("Undo")
}

test "a move that makes no sense is refused, with the reason" {
  tab = open_sample()
  tab.drag(row(2), row(11))
  expect tab.is_visible("A row has to be inside a scene, a line or a reply.")
  tab.drag(row(14), row(2))
  expect tab.is_visible("A scene can't go inside anything else.") and tab.is_disabled("Undo")
}

test "moving a scene above its jumps breaks them" {
  tab = open_sample()
  tab.click(row(37))
  tab.click("Move up")
  expect [30, 33, 37].flat_map(id => tab.texts(row(id, ".badge")))
    == ["Dead end", "Dead end", "Unreachable"]
  expect tab.is_visible("No route jumps to this scene. That cuts off 5 more rows.")
  expect lanes(tab, 38) == "- - - -"
}

test "a branch is deleted as a whole, and Undo brings it back" {
  tab = open_sample()
  before = tab.texts(css(".outline .says"))
  tab.click(row(3))
  tab.click("Delete row")
  expect tab.is_visible("Deleted 6 rows. Undo brings them back.")
  expect tab.texts(css(".outline .code"))[..2] == ["L0002", "L0009"]
  tab.click("Undo")
  expect tab.texts(css(".outline .says")) == before
}

test "an outline can be emptied, and begun again" {
  tab = open_sample()
  tab.click(row(37))
  for _ in 0..4 { tab.click("Delete row") }
  expect tab.is_visible("The outline is empty. Add a scene to begin.")
    and tab.is_disabled("Add line")
  tab.click("Play")
  expect tab.is_visible("There's nothing to play yet.")
  tab.click("Add scene")
  expect tab.is_focused("Title") and problems(tab) == ["Dead end"]
}

test "a line that's added at an ending, or with nothing selected, goes where it can be heard" {
  tab = open_sample()
  if each(true, false) { tab.click(row(42)) }
  tab.click("Add line")
  expect tab.texts(css(".outline .says"))[41..] == ["Staszek (no words yet)", "The far bank"]
}
