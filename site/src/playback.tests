// Playing by hand, and replaying sample routes.
import test_tabs { BrowserTab, css, role, wait }
import ./driving { from_menu, open_file, open_sample, row, saved_file, set_start }

with test_tabs

fn reply_with(tab: BrowserTab, words: Str) { tab.click(css(".replies button", text: words)) }

fn play_route(tab: BrowserTab, problem_number: Int) {
  tab.click(css(".problem:nth-child({problem_number}) .small"))
}

test "the route to a premature mention plays a step at a time" {
  tab = open_sample()
  play_route(tab, 2)
  expect tab.texts(css(".step")) == ["The inn"]
  wait(1200ms)
  expect tab.count(css(".step")) == 3 and tab.texts(css("[aria-selected=true] .code")) == ["L0009"]
  wait(8s)
  expect tab.texts(css(".on-route .code"))
    == ["L0002", "L0009", "L0010", "L0015", "L0016", "L0017", "L0025", "L0026", "L0027"]
  expect tab.texts(css(".step")).last() == "Błażej I told Staszek that letter would bring you here."
  expect tab.texts(css(".facts-now .mark")) == ["Followed"]
}

test "the route to a dead end shows what's skipped, and that every reply is locked" {
  tab = open_sample()
  play_route(tab, 3)
  tab.click("Skip ahead")
  expect tab.texts(css(".step.reply .words"))
    == ["I've no time. Which way to the river?", "You look frozen. Have my flask."]
  expect tab.texts(css(".skipped .words")) == ["And you've brought a shadow in a sergeant's coat."]
  expect tab.count(css(".replies :disabled")) == 3 and tab.count(css(".replies :enabled")) == 0
  expect tab.has_text(css(".verdict"), "Dead end.") and tab.is_visible("No fact is true now.")
}

test "each sample route can be played by hand, exactly as it's shown" {
  tab = open_sample()
  play_route(tab, each(1, 2, 3))
  tab.click("Skip ahead")
  shown = tab.texts(css(".step"))
  replies = tab.texts(css(".step.reply .words"))
  expect replies.size == 2
  tab.click("Start over")
  for reply in replies { reply_with(tab, reply) }
  expect tab.texts(css(".step"))[..shown.size] == shown
}

test "a playthrough can take a reply back, and go on to an ending" {
  tab = open_sample()
  for reply in ["Did he leave anything for me?", "He says the river is watched. Help me cross."] {
    reply_with(tab, reply)
  }

  tab.click("Take back “He says the river is watched. Help me cross.”")
  reply_with(tab, "I'll need something to pay my way.")
  expect tab.texts(css(".facts-now .mark")) == ["Seen letter", "Has ring"]
  expect tab.texts(css(".replies :enabled")) == ["Will this ring cover the fare?"]
  tab.click(css(".replies :enabled"))
  expect tab.texts(css(".facts-now .mark")) == ["Seen letter"]
  reply_with(tab, "You spelled my name wrong.")
  expect tab.is_visible("The conversation ends here.")
}

test "a replay that's interrupted doesn't go on" {
  tab = open_sample()
  play_route(tab, 3)
  wait(2s)
  play_route(tab, 1)
  wait(1s)
  tab.click("Start over")
  wait(10s)
  expect tab.count(css(".step")) == 2 and tab.count(css(".replies :enabled")) == 2
}

test "a replay doesn't take the selection from someone who has begun to edit" {
  tab = open_sample()
  tab.click(css(".problem:nth-child(3) .small"))
  tab.click(row(4))
  wait(10s)
  expect tab.texts(css(".row-panel .code")) == ["L0004"]
}

test "the route to a problem is withdrawn once it's mended" {
  tab = open_sample()
  tab.click(css(".problem:nth-child(2) .small"))
  tab.click(row(27))
  wait(10s)
  tab.click("Require that fact")
  tab.click("Play")
  expect tab.count(css(".step")) == 0 and tab.has_text(css(".verdict"), "no longer such a route")
}

test "a fact that's sometimes true has a route for each side" {
  tab = open_sample()
  tab.click(row(38))
  expect tab.texts(css(".arrival p")) == [
    "Seen letter is always true",
    "Password is sometimes true",
    "Has ring is never true",
    "Followed is never true",
  ]
  (side, reply) =
    each(("true", "The heron flies at night."), ("false", "Will this ring cover the fare?"))
  tab.click("Play a route where Password is {side}")
  tab.click("Skip ahead")
  expect tab.texts(css(".step.reply .words")).last() == reply
}

test "a story that's loaded is played from its start" {
  tab = open_sample()
  reply_with(tab, "Did he leave anything for me?")
  from_menu(tab, "Load the sample")
  tab.click("Replace")
  tab.click("Play")
  expect tab.count(css(".step")) == 2
}

test "a sample route can be played on" {
  tab = open_sample()
  play_route(tab, 2)
  tab.click("Skip ahead")
  tab.click("Play on from here")
  expect tab.texts(css(".replies :enabled")) == ["Push off, before he takes us both!"]
}

test "a fact shows as true as soon as the line that sets it is heard" {
  tab = open_sample()
  play_route(tab, 1)
  wait(1700ms)
  expect tab.texts(css("[aria-selected=true] .code")) == ["L0004"]
  expect tab.texts(css(".facts-now .mark")) == ["Seen letter"]
}

fn ticked(tab: BrowserTab) -> List<Text> { tab.texts(css(".came-with label:has(:checked)")) }

test "a player comes with the facts at True, and chooses those at Either" {
  set_time_limit(120s)

  tab = open_sample()
  expect tab.count(css(".came-with")) == 0
  for (fact, start) in [("Seen letter", "True"), ("Password", "Either"), ("Has ring", "Either")] {
    set_start(tab, fact, start)
  }

  tab.click("Play")
  expect tab.texts(css(".came-with label")) == ["Password", "Has ring"] and ticked(tab).is_empty()
  expect tab.texts(css(".facts-now .mark")) == ["Seen letter"]
  reply_with(tab, "I've no time. Which way to the river?")
  reply_with(tab, "You look frozen. Have my flask.")
  expect tab.has_text(css(".verdict"), "Dead end.")

  tab.click(role(:checkbox, "Has ring"))
  expect tab.texts(css(".replies :enabled")) == ["Will this ring cover the fare?"]
  tab.click(css(".replies :enabled"))
  expect ticked(tab) == ["Has ring"] and tab.texts(css(".facts-now .mark")) == ["Seen letter"]
  tab.click("Take back “Will this ring cover the fare?”")
  expect tab.texts(css(".facts-now .mark")) == ["Seen letter", "Has ring"]

  // A reply that's no longer on offer is taken back.
  tab.click(css(".replies :enabled"))
  tab.click(role(:checkbox, "Has ring"))
  expect tab.count(css(".step.reply")) == 2 and tab.has_text(css(".verdict"), "Dead end.")
}

// Only a player who comes with the ring gets to L0039 without the letter.
test "a route that needs a fact at Either says so, and can be played by hand as it's shown" {
  set_time_limit(120s)

  tab = open_sample()
  set_start(tab, "Has ring", "Either")
  play_route(tab, 3)
  expect ticked(tab) == ["Has ring"]
  tab.click("Skip ahead")
  (shown, replies) = (tab.texts(css(".step")), tab.texts(css(".step.reply .words")))
  expect shown.last() == "Staszek Zośka? So my letter found you."
  tab.click("Play on from here")
  expect tab.texts(css(".step")) == shown
  tab.click("Start over")
  for reply in replies { reply_with(tab, reply) }
  expect tab.texts(css(".step")) == shown

  // The dead end is only for a player who comes without it.
  play_route(tab, 2)
  expect tab.texts(css(".came-with label")) == ["Has ring"] and ticked(tab).is_empty()
}

test "a fact at Either has a route for each side, from the first line" {
  set_time_limit(120s)

  tab = open_sample()
  set_start(tab, "Password", "Either")
  for value in [true, false] {
    tab.click(row(2))
    tab.click("Play a route where Password is {value}")
    wait(2s)
    expect tab.is_checked(role(:checkbox, "Password")) == value
    expect tab.is_visible("No fact is true now.") == not value
  }
}

test "a tick counts for nothing once its fact is at False, or another story is open" {
  set_time_limit(120s)

  tab = open_sample()
  set_start(tab, "Password", "Either")
  tab.click("Play")
  tab.click(role(:checkbox, "Password"))
  expect tab.texts(css(".facts-now .mark")) == ["Password"]
  if each(true, false) {
    set_start(tab, "Password", "False")
  } else {
    open_file(tab, saved_file(tab))
  }

  tab.click("Play")
  expect ticked(tab).is_empty() and tab.is_visible("No fact is true now.")
}
