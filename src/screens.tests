// Reading back the screens, and filling in the forms that several files' scenes use.
import test_tabs { BrowserTab, css }

// Reads back a screen's table, with a bar between the cells that have any text.
pub fn rows(tab: BrowserTab) -> List<Text> {
  List
    .filled_by(tab.count(css("tbody tr")), i => {
      tab.texts(css("tbody tr:nth-child({i + 1}) > *"))
        .filter(cell => not cell.is_blank())
        .join(" | ")
    })
    .filter(row => not row.is_empty())
}

pub fn stats(tab: BrowserTab) -> List<Text> { tab.texts(css(".stats > div")) }

pub fn verdict(tab: BrowserTab) -> Text { tab.texts(css(".verdict > :is(strong, p)")).join(": ") }

// Reads back one figure of the timeline: what it says, and where it is.
pub fn drawn(tab: BrowserTab, selector: Str) -> Text {
  figure = css(".plot {selector}")
  "{tab.attribute(figure, "aria-label") else tab.texts(figure)[0]}, {tab.attribute(figure, "style") else ""}"
}

pub fn sign_in_by_form(tab: BrowserTab, name: Str, password: Str) {
  tab.type("Email", "{name}@example.com")
  tab.type("Password", password)
  tab.click("Sign in")
}

pub fn submit_by_form(tab: BrowserTab, name: Str, address: Str) {
  tab.type("Email address", address)
  tab.type("Full name", name)
  tab.type("For the position of", "Welder")
  tab.click("Submit")
}
