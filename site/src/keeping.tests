// Recordings and batches in the browser and in files, and stories from before there were any.
import json
import test_tabs { BrowserTab }
import ./driving { open_file, open_sample, open_script, problems, saved_file }

with test_tabs

// The sample and its scripts, as the page wrote them before there were recordings.
const old_story: Str = embed "before_recordings/story.json"
const old_script: [u8] = embed "before_recordings/wrona.txt"
const old_sheet: [u8] = embed "before_recordings/wrona.csv"
const old_cast: [u8] = embed "before_recordings/cast.csv"

const story_before_prefixes: Str = embed "saved_before_prefixes.json"

fn expect_old_scripts(tab: BrowserTab) {
  open_script(tab, "Wrona")
  for (button, before) in [
    ("Download script", old_script),
    ("Download CSV", old_sheet),
    ("Whole cast as CSV", old_cast),
  ] {
    tab.click(button)
    expect tab.downloads().last()?.body == before
  }
}

test "an older story has the same identifiers, problems and full scripts" {
  set_time_limit(120s)

  tab = open_sample()
  tab.type("Story title", "Prom")
  story = each(old_story, story_before_prefixes)
  if each(true, false) {
    open_file(tab, story)
  } else {
    tab.store(:unsent, "story", story)
    tab.reload()
  }

  expect json.equals(saved_file(tab), old_story)
  expect problems(tab) == ["Unreachable", "Too early", "Dead end"]
  expect_old_scripts(tab)
}
