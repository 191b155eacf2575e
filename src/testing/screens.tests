// Fills in the page's forms, and reads its lists.
import test_tabs { BrowserTab, css }
import server/scenarios { anonymous }

pub fn visitor_tab() -> BrowserTab { anonymous().open_tab("/") }

pub fn sign_in_by_form(tab: BrowserTab, name: Str, password: Str) {
  tab.type("Email", "{name}@example.com")
  tab.type("Password", password)
  tab.click("Sign in")
}

// A row under "Hold mail back", as its leg, its departures and its destinations.
pub type HoldRow = (Text, Text, Text)

pub fn held(tab: BrowserTab, within: Str = "main > section") -> List<HoldRow> {
  legs = tab.texts(css("{within} .holds strong"))
  departures = tab.texts(css("{within} .holds .departures"))
  destinations = tab.texts(css("{within} .holds small"))
  List.filled_by(legs.size, i => (copy legs[i], copy departures[i], copy destinations[i]))
}

pub const for_the_islands = "For Great Holm and Outer Skerries"

// Each moved date in the correction, as in "Holm: Mon, Dec 20 → Thu, Dec 16", with its causes.
pub fn moved_dates(desk: BrowserTab) -> List<(Text, List<Text>)> {
  var listed = List<(Text, List<Text>)>()
  for at in 1..=desk.count(css(".correction > li")) {
    row: Text = ".correction > li:nth-child({at})"
    [name, from, to] = desk.texts(css("{row} :is(strong, del, ins)")) else continue
    listed.push(("{name}: {from} → {to}", desk.texts(css("{row} small"))))
  }

  listed
}
