// Rewriting a row in its panel, and the mentions that follow from its words.
import test_tabs { BrowserTab, css }
import ./driving { lanes, open_sample, pick, problems, row, type_at_end }

with test_tabs

test "typing a cue word flags the line at once, and the writer can overrule it" {
  tab = open_sample()
  tab.click(row(2))
  tab.type("Words", "Did you ring the bell?")
  expect tab.texts(row(2)) == ["Did you ring the bell?"]
    and tab.texts(row(2, ".badge")) == ["Too early"]
  tab.click(css(".mentions-field .chip-remove"))
  expect tab.count(row(2, ".badge")) == 0
  pick(tab, "Mentions", "Followed")
  expect tab.texts(css(".row-panel .alert"))
    == ["It mentions “Followed”, and can be heard while that's false."]
}

test "a mention that was dismissed doesn't hide one in the words that replace it" {
  tab = open_sample()
  tab.click(row(2))
  tab.type("Words", "Did you ring the bell?")
  tab.click(css(".mentions-field .chip-remove"))
  tab.type("Words", "Is that my ring?")
  expect tab.texts(row(2, ".badge")) == ["Too early"]
}

test "mending the sample's mistakes clears the list" {
  tab = open_sample()
  tab.click(row(27))
  tab.click("Require that fact")
  expect problems(tab) == ["Unreachable", "Dead end"]
  tab.click(row(12))
  pick(tab, "Requires", "not Password")
  expect tab.texts(row(12, ".mark")) == ["if not Password", "if Has ring"]
  expect problems(tab) == ["Dead end"]
  tab.click(row(22))
  pick(tab, "Sets", "Followed")
  expect lanes(tab, 23) == "never never never always"
  expect problems(tab).is_empty() and tab.is_visible(css(".all-clear"))
}

test "a speaker is suggested from the cast, and each row keeps its own fields" {
  tab = open_sample()
  tab.click(row(2))
  tab.type("Speaker", "bla")
  tab.click(css("[role=option]", text: "Błażej"))
  tab.type("Direction", "gruff")
  tab.click(row(4))
  expect tab.value("Speaker") == "Halina" and tab.value("Direction") == ""
  tab.click(row(2))
  expect tab.value("Speaker") == "Błażej" and tab.value("Direction") == "gruff"
}

test "a jump is offered only the scenes further down" {
  tab = open_sample()
  tab.click(row(23))
  expect tab.count(css("select option")) == 3
  tab.type("Leads to", "The crossing")
  expect tab.texts(row(23)) == ["Jump to The crossing"]
    and tab.texts(row(39, ".badge")) == ["Too early"]
}

const ring_cues = "Cue words for Has ring"

fn open_with_dismissal(words: Str) -> BrowserTab {
  tab = open_sample()
  tab.click(row(2))
  tab.type("Words", words)
  expect is_too_early(tab)
  tab.click(css(".mentions-field .chip-remove"))
  expect not is_too_early(tab)
  tab
}

fn is_too_early(tab: BrowserTab) -> Bool { tab.texts(row(2, ".badge")) == ["Too early"] }

test "a dismissal lasts until its row's words change, and Undo brings it back" {
  set_time_limit(120s)

  tab = open_with_dismissal("Ring the bell.")
  tab.type("Direction", "loud")
  tab.click("Facts")
  type_at_end(tab, ring_cues, ", signet")
  tab.type("Name of fact 3", "Pierścień")
  expect not is_too_early(tab)
  tab.reload()
  expect not is_too_early(tab)

  tab.click(row(2))
  tab.press_in("Words", "ctrl+a")
  tab.paste("Words", "Nice ring you got from me.")
  expect tab.value("Words") == "Nice ring you got from me." and is_too_early(tab)
  tab.click("Undo")
  expect tab.value("Words") == "Ring the bell." and not is_too_early(tab)
  type_at_end(tab, "Words", " Nice signet.")
  expect is_too_early(tab)
}

test "a dismissal ends when a cue matches another word of its row, and Undo brings it back" {
  set_time_limit(120s)

  tab = open_with_dismissal("Ring the bell, and show me the signet.")
  tab.click("Facts")
  type_at_end(tab, ring_cues, ", signet")
  expect tab.value(ring_cues) == "ring, signet" and is_too_early(tab)
  tab.click("Undo")
  expect tab.value(ring_cues) == "ring" and not is_too_early(tab)
  tab.type(ring_cues, "signet")
  expect is_too_early(tab)
}
