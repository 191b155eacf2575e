// Reads what the server sends to the staff and to visitors.
import server/scenarios { TestClient, anonymous }
import ../../share/display { Display, Entry }
import ../../share/poster { Proposal }
import ../../share/schedules { Destination, Line }
import ../../share/transport { Leg }
import ../editions
import ../office

pub fn leg_of(client: TestClient, id: Str) -> Leg {
  client.send(Server.office.overview()).schedules.leg(id) else panic("there's no such leg")
}

pub fn destination_of(client: TestClient, id: Str) -> Destination {
  client.send(Server.office.overview()).schedules.destination(id)
    else panic("there's no such destination")
}

pub fn proposal(client: TestClient) -> Proposal {
  client.send(Server.office.overview()).proposal else panic("there's no holiday")
}

pub fn unpublished(staff: TestClient) -> Int { staff.send(Server.office.unpublished_count()) }

pub fn public_poster() -> Display {
  anonymous().send(Server.editions.current()) else panic("nothing is published")
}

pub fn entries_of(shown: Display) -> List<Entry> { shown.groups.flat_map(group => group.entries) }

// Each line of the poster as a visitor is sent it, as in "Holm 20 too_late", or "Holm express 22"
// if it isn't Standard.
pub fn public_lines() -> List<Text> { entries_of(public_poster()).map(text_of) }

// Just the lines that have a warning, of any kind.
pub fn warned() -> List<Text> {
  entries_of(public_poster()).filter(entry => entry.warning is not none).map(text_of)
}

fn text_of(entry: Entry) -> Text {
  Line { name, class, date, .. } = entry.line
  title: Text = if class == :standard { name } else { "{name} {class.name}" }
  Text("{title} {date?.day else 0} {entry.warning?.name else ""}".trim())
}

// Each line that has a mark, as in "Holm 16 from 20".
pub fn marked(shown: Display) -> List<Text> {
  entries_of(shown).filter_map(entry => {
    change = try entry.change
    Text("{entry.line.name} {entry.line.date?.day else 0} from {change.from?.day else 0}")
  })
}
