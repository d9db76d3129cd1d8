// Each writer's prefix, and the identifiers that have it.
import json
import test_tabs { BrowserTab, css, role }
import ./driving { add_line, drop_file, open_sample, problems, row, saved_file }

with test_tabs

// The sample, as the page wrote it when an identifier was only a number.
const saved_before: Str = embed "saved_before_prefixes.json"

fn set_prefix(tab: BrowserTab, typed: Str) {
  tab.click("Story")
  tab.click(css("[role=menuitem]", text: "Identifier prefix"))
  tab.type("Prefix", typed)
  tab.click("Set prefix")
}

fn download_cast(tab: BrowserTab) -> Text {
  tab.click("Recording scripts")
  tab.click("Whole cast as CSV")
  tab.click(role(:tab, "Outline"))
  tab.downloads().last()?.text() else panic("it's just been downloaded")
}

test "a story from before prefixes has the same identifiers, problems and scripts" {
  set_time_limit(120s)

  tab = open_sample()
  cast = download_cast(tab)
  tab.type("Story title", "Prom")
  if each(true, false) {
    drop_file(tab, saved_before)
    tab.click("Replace")
  } else {
    tab.store(:unsent, "story", saved_before)
    tab.reload()
  }

  expect json.equals(saved_file(tab).replace(`"stet_version": 2,`, ""), saved_before)
  expect tab.texts(css(".outline .code"))[..3] == ["L0002", "L0003", "L0004"]
  expect problems(tab) == ["Unreachable", "Too early", "Dead end"]
  expect download_cast(tab) == cast
  expect add_line(tab) == "L0043"
}

test "two writers who start from one story give out different identifiers" {
  codes = ["AK", "MB"].map(prefix => {
    tab = open_sample(browser: prefix)
    set_prefix(tab, prefix)
    tab.click(row(2))
    add_line(tab)
  })

  expect codes == ["AK0043", "MB0043"]
}
