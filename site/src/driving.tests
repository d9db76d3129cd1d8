// Helpers for the page tests.
import test_tabs { BrowserTab, css, open_blank_tab }

// The window is tall, since the outline only draws the rows that are near the screen.
pub fn open_sample() -> BrowserTab {
  tab = open_blank_tab()
  tab.resize(1440, 2400)
  tab.visit("/")
  tab
}

pub fn row(id: Int, part: Str = ".words") -> Text { css("[data-row='{id}'] {part}") }

// Reads back how a row's lanes are drawn, as in "always never".
pub fn lanes(tab: BrowserTab, id: Int) -> Text {
  count = tab.count(row(id, ".lane"))
  List
    .filled_by(
      count,
      n => tab.attribute(row(id, ".lane:nth-child({n + 1})"), "data-truth") else "-",
    )
    .join(" ")
}

pub fn pick(tab: BrowserTab, field: Str, option: Str) {
  tab.type(field, option)
  tab.click(css("[role=option]", text: option))
  tab.press("escape")
}

pub fn problems(tab: BrowserTab) -> List<Text> { tab.texts(css(".problem .badge")) }
