import test_tabs { BrowserTab, becomes_true, css, role }
import ./driving { open_sample, row, row_count }
import ./rules/draft { line, scene }
import ./rules/examples { story_of }
import ./rules/story_file { for_storage }

with test_tabs

test "an exchange can be written without leaving the keyboard" {
  tab = open_sample()
  tab.click(row(38))
  tab.press_in("Words", "ctrl+enter")
  tab.type("Words", "Tak.")
  tab.press("enter")
  tab.type("Words", "Cicho!")
  expect tab.texts(css(".outline .says"))[38..40] == ["Player Tak.", "Błażej Cicho!"]
}

test "Ctrl+Shift+Enter adds a line, and no key adds a row from the scripts" {
  tab = open_sample()
  tab.click(row(2))
  tab.press_in("Words", "ctrl+shift+enter")
  expect tab.texts(css(".outline .code"))[..3] == ["L0002", "L0043", "L0003"]
  expect tab.texts(row(43, ".speaker")) == ["Halina"] and tab.value("Words") == ""

  tab.click("Recording scripts")
  for keys in ["ctrl+enter", "ctrl+shift+enter"] { tab.press(keys) }
  tab.click(role(:tab, "Outline"))
  expect row_count(tab) == 43
}

test "a jump that's moved is called what the outline calls it" {
  tab = open_sample()
  tab.click(row(11))
  tab.press("alt+shift+up")
  expect becomes_true(2s, () => tab.has_text(role(:status), "Moved Jump to The market"))
}

test "a line is found by its identifier, or by its words without their accents" {
  tab = open_sample()
  tab.press("ctrl+k")
  tab.type(css("dialog input"), each("L0022", "sliwowica"))
  tab.press("enter")
  expect tab.value("Words") == "Śliwowica? I never saw you."
}

test "the help opens and closes" {
  tab = open_sample()
  tab.click("How it works")
  expect tab.is_visible("How a conversation plays")
  tab.press("escape")
  expect not tab.is_visible("How a conversation plays")
}

// It has no replies, and is too long for the window.
fn open_monologue() -> BrowserTab {
  lines = List.filled_by(20, n => line("Ola", "Letter {n}."))
  tab = open_sample()
  tab.store(:unsent, "story", for_storage(story_of([scene("Gate", lines)])))
  tab.resize(1440, 500)
  tab
}

test "the keys can scroll back to the start of a playthrough that has no replies" {
  tab = open_monologue()
  tab.click("Start over")
  expect tab.bounding_box(css(".step.scene")).y < 0.0
  tab.press("tab")
  tab.press("home")
  expect becomes_true(2s, () => tab.bounding_box(css(".step.scene")).y > 0.0)
}

test "Tab gets into every panel, so the keys can scroll it" {
  set_time_limit(120s)

  tab = open_monologue()
  tab.click(row(2))
  tab.resize(800, 700)
  for name in tab.texts(css(".details [role=tab]")) {
    tab.click(role(:tab, name))
    var is_inside = false
    for _ in 0..4 {
      tab.press("tab")
      if tab.count(css(".details .panel:focus-within")) == 1 { is_inside = true }
    }

    expect (name, is_inside) == (name, true)
  }
}
