import test_tabs { css, wait }
import ./driving { download, lanes, open_sample, open_script, row }

with test_tabs

test "a row shows who speaks, what it needs and what it sets" {
  tab = open_sample()
  expect tab.texts(row(8, ".says"))
    == ["Halina Take my ring. I've no more use for it. sets Has ring"]
  expect tab.texts(row(31, ".mark")) == ["if Has ring", "clears Has ring"]
  expect tab.texts(row(11)) == ["Jump to The market"] and tab.texts(row(8, ".code")) == ["L0008"]
}

// The lanes are the letter, the password, the ring and being followed.
test "the lanes show what's true on arrival, before the row sets anything" {
  tab = open_sample()
  expect lanes(tab, 4) == "never never never never"
  expect lanes(tab, 5) == "always never never never"
  expect lanes(tab, 12) == "always sometimes sometimes never"
  expect lanes(tab, 23) == "never never never sometimes"
  expect lanes(tab, 25) == "sometimes sometimes sometimes sometimes"
  expect lanes(tab, 29) == "always always never never"
  expect lanes(tab, 35) == "never never never always"
  expect lanes(tab, 38) == "always sometimes never never"
}

test "the sample's three mistakes are listed, and marked on their rows" {
  tab = open_sample()
  expect tab.texts(css(".problems h2")) == ["3 problems"]
  expect tab.texts(css(".problem small")) == ["The inn", "The landing", "The landing"]
  expect tab.texts(css(".problem p")) == [
    "No route arrives with “Password” true and “Has ring” true at once.",
    "It mentions “Seen letter”, and can be heard while that's false.",
    "The player can get to these replies with none of them on offer.",
  ]
  expect tab.count(css(".outline .badge")) == 3
  expect [12, 27, 28].flat_map(id => tab.texts(row(id, ".badge")))
    == ["Unreachable", "Too early", "Dead end"]
}

test "a problem leads to its row" {
  tab = open_sample()
  tab.click(css(".problem:nth-child(3) .words"))
  expect tab.texts(css("[aria-selected=true] .code")) == ["L0028"]
}

test "on a phone, the problems are in a tab and nothing runs off the side" {
  tab = open_sample()
  tab.resize(390, 800)
  tab.click("Problems (3)")
  expect tab.count(css(".problem")) == 3
  expect not tab.overflows_horizontally(css("html"))
    and not tab.overflows_horizontally(css(".tree"))
  tab.resize(1440, 900)
  expect tab.count(css(".problem")) == 3 and not tab.is_visible("Problems (3)")
}

test "on a phone, the Add bar is on one line, however many facts there are" {
  set_time_limit(120s)

  tab = open_sample()
  tab.click("Facts")
  for _ in 0..each(0, 6) { tab.click("Add fact") }
  tab.resize(390, 800)
  buttons = tab.bounding_boxes(css(".toolbar button"))
  expect buttons.size == 5 and buttons.all(box => box.y == buttons[0].y and box.x + box.width < 390)
}

test "the lanes of nested rows line up, even where there's little room" {
  set_time_limit(120s)

  tab = open_sample()
  tab.click("Facts")
  for _ in 0..6 { tab.click("Add fact") }
  tab.resize(390, 2400)
  expect (tab.bounding_box(row(6, ".lanes")).x - tab.bounding_box(row(1, ".lanes")).x).abs() < 0.5
}

test "a shared scene lists the jumps that lead to it" {
  tab = open_sample()
  expect tab.texts(row(24, ".shared")) == ["shared by 2 jumps"]
    and tab.count(row(14, ".shared")) == 0
  tab.click(row(24))
  expect tab.texts(css(".ways-in li")) == ["Jump from The inn", "Jump from The market"]
  tab.click("Jump from The market")
  expect tab.attribute(css("[aria-selected=true] .outline-row"), "data-row") == "L0023"
  tab.click("Go to that scene")
  expect tab.value("Title") == "The landing"
}

test "clicking and typing at random doesn't break the page, or the saved story" {
  set_time_limit(120s)

  tab = open_sample()
  tab.run_random_steps(80)
  tab.reload()
  expect not tab.screen().contains("couldn't be read")
}

test "the example in README.md runs as it's shown" {
  set_time_limit(120s)

  tab = open_sample()
  tab.click(css(".problem:nth-child(2) button", text: "Play a route to it"))
  wait(10s)
  expect tab.texts(css(".step.reply .words"))
    == ["I've no time. Which way to the river?", "To fetch the doctor for my mother."]

  tab.click(css(".problem .words", text: "I told Staszek that letter would bring you here."))
  tab.click("Require that fact")
  expect tab.texts(row(27, ".mark")) == ["if Seen letter"] and tab.is_visible("2 problems")

  open_script(tab, "Błażej")
  beginning = """
    The Last Ferry
    Recording script for Błażej

    == The landing ==

    L0025
      [After Halina: Tell the ferryman that the heron flies at night.]
      [After Halina: Take my ring. I've no more use for it.]
      [After Wrona: Odd. The doctor lives the other way.]
      [After Wrona: Śliwowica? I never saw you.]
      (coiling a rope)
      The ferry's done for the night.
    """
  expect download(tab, "Download script").starts_with(beginning)
  expect tab.downloads()[0].name == "the-last-ferry-błażej.txt"
}
