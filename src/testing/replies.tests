// Reads what the server sends to the staff and to visitors.
import server/scenarios { TestClient, anonymous }
import ../../share/poster { Proposal }
import ../../share/schedules { Destination, Line }
import ../../share/transport { Leg }
import ../editions
import ../office

pub fn leg_of(client: TestClient, id: Str) -> Leg {
  client.send(Server.office.overview()).schedules.leg(id) else panic("there's no such leg")
}

pub fn destination_of(client: TestClient, id: Str) -> Destination {
  client.send(Server.office.overview()).schedules.destination(id)
    else panic("there's no such destination")
}

pub fn proposal(client: TestClient) -> Proposal {
  client.send(Server.office.overview()).proposal else panic("there's no holiday")
}

// Each line of the poster as a visitor is sent it, as in "Holm 20 too_late", or "Holm express 22"
// if it isn't Standard.
pub fn public_lines() -> List<Text> {
  shown = anonymous().send(Server.editions.current()) else panic("nothing is published")
  shown.groups.flat_map(group => group.entries).map(entry => {
    Line { name, class, date, .. } = entry.line
    title: Text = if class == :standard { name } else { "{name} {class.name}" }
    Text("{title} {date?.day else 0} {entry.warning?.name else ""}".trim())
  })
}

pub fn too_late() -> List<Text> { public_lines().filter(line => line.ends_with("too_late")) }
