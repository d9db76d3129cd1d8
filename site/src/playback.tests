import test_tabs { BrowserTab, css, wait }
import ./driving { open_sample }

with test_tabs

fn play_route(tab: BrowserTab, problem_number: Int) {
  tab.click(css(".problem:nth-child({problem_number}) .small"))
}

test "the route to a premature mention plays a step at a time" {
  tab = open_sample()
  play_route(tab, 2)
  expect tab.texts(css(".step")) == ["The inn"]
  wait(1200ms)
  expect tab.count(css(".step")) == 3 and tab.texts(css("[aria-selected=true] .code")) == ["L0009"]
  wait(8s)
  expect tab.texts(css(".on-route .code"))
    == ["L0002", "L0009", "L0010", "L0015", "L0016", "L0017", "L0025", "L0026", "L0027"]
  expect tab.texts(css(".step")).last() == "Błażej I told Staszek that letter would bring you here."
  expect tab.texts(css(".facts-now .mark")) == ["Followed"]
}

test "the route to a dead end shows what's skipped, and that every reply is locked" {
  tab = open_sample()
  play_route(tab, 3)
  tab.click("Skip ahead")
  expect tab.texts(css(".step.reply .words"))
    == ["I've no time. Which way to the river?", "You look frozen. Have my flask."]
  expect tab.texts(css(".skipped .words")) == ["And you've brought a shadow in a sergeant's coat."]
  expect tab.count(css(".replies :disabled")) == 3 and tab.count(css(".replies :enabled")) == 0
  expect tab.has_text(css(".verdict"), "Dead end.") and tab.is_visible("No fact is true now.")
}

test "each sample route can be played by hand, exactly as it's shown" {
  tab = open_sample()
  play_route(tab, each(1, 2, 3))
  tab.click("Skip ahead")
  shown = tab.texts(css(".step"))
  replies = tab.texts(css(".step.reply .words"))
  expect replies.size == 2
  tab.click("Start over")
  for reply in replies { tab.click(css(".replies button", text: reply)) }
  expect tab.texts(css(".step"))[..shown.size] == shown
}

test "a playthrough can take a reply back, and go on to an ending" {
  tab = open_sample()
  for reply in ["Did he leave anything for me?", "He says the river is watched. Help me cross."] {
    tab.click(css(".replies button", text: reply))
  }

  tab.click("Take back “He says the river is watched. Help me cross.”")
  tab.click(css(".replies button", text: "I'll need something to pay my way."))
  expect tab.texts(css(".facts-now .mark")) == ["Seen letter", "Has ring"]
  expect tab.texts(css(".replies :enabled")) == ["Will this ring cover the fare?"]
  tab.click(css(".replies :enabled"))
  expect tab.texts(css(".facts-now .mark")) == ["Seen letter"]
  tab.click(css(".replies button", text: "You spelled my name wrong."))
  expect tab.is_visible("The conversation ends here.")
}

test "a replay that's interrupted doesn't go on" {
  tab = open_sample()
  play_route(tab, 3)
  wait(2s)
  play_route(tab, 1)
  wait(1s)
  tab.click("Start over")
  wait(10s)
  expect tab.count(css(".step")) == 2 and tab.count(css(".replies :enabled")) == 2
}

test "a sample route can be played on" {
  tab = open_sample()
  play_route(tab, 2)
  tab.click("Skip ahead")
  tab.click("Play on from here")
  expect tab.texts(css(".replies :enabled")) == ["Push off, before he takes us both!"]
}

test "a fact shows as true as soon as the line that sets it is heard" {
  tab = open_sample()
  play_route(tab, 1)
  wait(1700ms)
  expect tab.texts(css("[aria-selected=true] .code")) == ["L0004"]
  expect tab.texts(css(".facts-now .mark")) == ["Seen letter"]
}
