// Scenes run the real main on a simulated network, disk and clock.
import test_tabs { BrowserTab, css }
import server/scenarios
import ./account { signed_in }  // so that stet eval has it

// Starts the server and runs a scene. Put any settings that the server needs here, as in "LIMIT=5".
pub fn play(scene: fn()) {
  settings: [Str] = [
    "ADMIN_EMAIL=admin@example.com",
    "ADMIN_PASSWORD=a-password",
    "SMTP={scenarios.mail_relay_address("smtp")}",
    "MAIL_FROM=app@example.com",
    "SITE_URL=https://app.example",
  ]

  scenarios.run(main, settings: settings, scene)
}

// Reads back a screen's table, with a bar between the cells that have any text.
pub fn rows(tab: BrowserTab) -> List<Text> {
  List
    .filled_by(tab.count(css("tbody tr")), i => {
      tab.texts(css("tbody tr:nth-child({i + 1}) > *"))
        .filter(cell => not cell.is_blank())
        .join(" | ")
    })
    .filter(row => not row.is_empty())
}

pub fn stats(tab: BrowserTab) -> List<Text> { tab.texts(css(".stats > div")) }

pub fn verdict(tab: BrowserTab) -> Text { tab.texts(css(".verdict > :is(strong, p)")).join(": ") }
