// Changes that a scene makes by calling the server, without the page.
import calls { Edit, Seen }
import server/scenarios { TestClient }
import ../../share/calendar { Weekdays }
import ../../share/classes { Class }
import ../../share/schedules { Plan, Route, Season }
import ../../share/transport { Service }
import ../destinations
import ../editions
import ../legs
import ../office
import ../season
import ./replies { destination_of, leg_of, proposal }

pub fn add_leg(client: TestClient, name: Str, departs: Weekdays, days: Int) -> Text {
  client.send(Server.legs.add(Service { name, mode: :road, departs, days }))
}

pub fn set_days(client: TestClient, id: Str, days: Int) {
  service = leg_of(client, id).service
  _ = client.send(Server.legs.update(id, Edit.of(service, Service { ..service, days })))
}

pub fn add_destination(client: TestClient, name: Str, route: List<Text>) -> Text {
  client.send(Server.destinations.add(Plan { name, standard: route }))
}

pub fn rename(client: TestClient, id: Str, name: Str) {
  plan = destination_of(client, id).plan
  _ = client.send(Server.destinations.update(id, Edit.of(plan, Plan { ..plan, name })))
}

// Adds, changes or drops a class.
pub fn set_route(client: TestClient, id: Str, class: Class, route: Route?) {
  plan = destination_of(client, id).plan
  _ = client.send(Server.destinations.update(id, Edit.of(plan, match class {
    :economy => Plan { ..plan, economy: route }
    :standard => Plan { ..plan, standard: route }
    :express => Plan { ..plan, express: route }
  })))
}

pub fn set_season(client: TestClient, season: Season) {
  _ = client.send(
    Server.season.set(Edit.of(client.send(Server.office.overview()).schedules.season, some(season)))
  )
}

pub fn publish_draft(client: TestClient, notice: Str = "") {
  client.send(Server.editions.publish(Seen.of(proposal(client)), notice))
}
