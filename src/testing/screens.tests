// Fills in the page's forms, and reads its lists.
import test_tabs { BrowserTab, css }
import server/scenarios { anonymous }
import ../../share/testing/examples { december }

pub fn visitor_tab() -> BrowserTab { anonymous().open_tab("/") }

pub fn sign_in_by_form(tab: BrowserTab, name: Str, password: Str) {
  tab.type("Email", "{name}@example.com")
  tab.type("Password", password)
  tab.click("Sign in")
}

// Types in one of a route's boxes and presses Enter, which picks the first match if there is one.
pub fn pick(tab: BrowserTab, field: Str, search: Str) {
  tab.type(field, search)
  tab.press("enter")
}

// Fills in the form for a delay to one day's departure, and doesn't send it.
pub fn draft_delay(tab: BrowserTab, day: Int, extra_days: Int) {
  tab.click("Record a disruption")
  tab.type("Reason", "Gales")
  tab.type("Departures are", "Delayed")
  tab.type("Extra days", "{extra_days}")
  tab.type("First day", "{december(day)}")
  tab.type("Last day", "{december(day)}")
}

// In the open dialog, and not in the usual schedule behind it.
pub const days_field = "dialog [type=number]"

// Fills in the form for a special departure, and doesn't send it.
pub fn draft_special(tab: BrowserTab, day: Int, days: Int) {
  tab.click("Add a special departure")
  tab.type("Reason", "Relief boat")
  tab.type("Date", "{december(day)}")
  tab.type(css(days_field), "{days}")
}

// A row under "Hold mail back", as its leg, its departures and its destinations.
pub type HoldRow = (Text, Text, Text)

pub fn held(tab: BrowserTab, within: Str = "main > section") -> List<HoldRow> {
  legs = tab.texts(css("{within} .holds strong"))
  departures = tab.texts(css("{within} .holds .departures"))
  destinations = tab.texts(css("{within} .holds small"))
  List.filled_by(legs.size, i => (copy legs[i], copy departures[i], copy destinations[i]))
}

pub const for_the_islands = "For Great Holm and Outer Skerries"

// Each moved date in the correction, as in "Holm: Mon, Dec 20 → Thu, Dec 16", with its causes.
pub fn moved_dates(desk: BrowserTab) -> List<(Text, List<Text>)> {
  var listed = List<(Text, List<Text>)>()
  for at in 1..=desk.count(css(".correction > li")) {
    row: Text = ".correction > li:nth-child({at})"
    [name, from, to] = desk.texts(css("{row} :is(strong, del, ins)")) else continue
    listed.push(("{name}: {from} → {to}", desk.texts(css("{row} small"))))
  }

  listed
}
