// Everything that the deadlines are worked out from.
import json { Json }
import time { Date }
import ./calendar { Calendar, Day, Label }
import ./classes { Class }
import ./deadlines
import ./labels
import ./transport { Leg }

pub data Season { office: Label, holiday: Label, arrive_by: Day }

// All of a season is on the poster, and the postmaster sets all of it.
pub Season is Json

// The ids of the legs, in the order that the mail takes them.
pub type Route = List<Text> where 1 <= it.size <= 20, "A route needs 1 to 20 legs."

// A destination offers the classes that it has a route for.
pub data Plan {
  name: Label,
  economy: Route? = none,
  standard: Route? = none,
  express: Route? = none,
}
  where economy is not none or standard is not none or express is not none,
    "A destination needs at least one class."

pub fn Plan.route(self, class: Class) -> Route? {
  claim if class == :economy { result == @economy }
  claim if class == :standard { result == @standard }
  claim if class == :express { result == @express }

  match class {
    :economy => @economy
    :standard => @standard
    :express => @express
  }
}

pub fn Plan.routes(self) -> List<Route> {
  claim every route in result {
    any class: Class { @route(class) == route }
  }

  claim every class: Class {
    if @route(class) is some(route) { result.has(route) }
  }

  Class.all.filter_map(class => @route(class))
}

pub fn Plan.routes_with(self, leg_id: Str) -> Size {
  claim (result == 0) == every class: Class {
    if @route(class) is some(route) { not route.has(leg_id) }
  }

  @routes().count(route => route.has(leg_id))
}

pub fn Plan.has_only_standard(self) -> Bool { @economy is none and @express is none }

pub fn Plan.title(self, class: Class) -> Text { classes.title(@name, class, @has_only_standard()) }

pub data Destination { key id: Text, plan: Plan }

// Which line is meant. The id is the destination's.
pub data LineId { id: Text, class: Class }

pub fn LineId.is_of(self, line: Line) -> Bool {
  claim result == (line.line_id() == self)

  @id == line.id and @class == line.class
}

// One class that a destination offers. Each is a line on the poster.
pub data Offer { key line: LineId, name: Text, title: Text, route: Route }

pub fn Offer.with_date(self, date: Date?) -> Line {
  Line { id: @line.id, name: @name, class: @line.class, date }
}

pub spec fn Offer.is_from(self, destination: Destination) -> Bool {
  @line.id == destination.id
    and @name == destination.plan.name
    and destination.plan.route(@line.class) == @route
}

spec fn has_every_class(offers: [Offer], destination: Destination) -> Bool {
  every class: Class {
    if destination.plan.route(class) is not none {
      any offer in offers { offer.is_from(destination) and offer.line.class == class }
    }
  }
}

// Whether each destination has one name, and its classes go cheapest first with none twice.
spec fn is_in_class_order(offers: [Offer]) -> Bool {
  every i in 0..offers.size {
    every j in 0..i {
      if offers[j].line.id == offers[i].line.id {
        offers[j].name == offers[i].name
          and offers[j].line.class.is_cheaper_than(offers[i].line.class)
      }
    }
  }
}

pub fn Destination.offers(self) -> List<Offer> {
  claim every offer in result { offer.is_from(self) }
  claim has_every_class(result, self) and is_in_class_order(result)

  Class.all.filter_map(class => Offer {
    line: LineId { id: @id, class },
    name: @plan.name,
    title: @plan.title(class),
    route: try @plan.route(class),
  })
}

// There's no season until the postmaster has set one.
pub data Schedules {
  season: Season?,
  calendar: Calendar,
  legs: List<Leg>,
  destinations: List<Destination>,
}

pub fn Schedules.due_year(self) -> Int? { @season?.arrive_by.year }

pub fn Schedules.leg(self, id: Str) -> Leg? {
  claim (result is none) == @legs.all(leg => leg.id != id)
  claim if result is some(leg) { leg.id == id and @legs.has(leg) }

  @legs.first_where(leg => leg.id == id)
}

pub fn Schedules.destination(self, id: Str) -> Destination? {
  claim (result is none) == @destinations.all(destination => destination.id != id)
  claim if result is some(destination) { destination.id == id and @destinations.has(destination) }

  @destinations.first_where(destination => destination.id == id)
}

pub spec fn Schedules.has_distinct_ids(self) -> Bool {
  every i in 0..@destinations.size {
    every j in 0..i { @destinations[j].id != @destinations[i].id }
  }
}

pub fn Schedules.offers(self) -> List<Offer> {
  claim result == @destinations.flat_map(it => it.offers())
  claim every offer in result {
    any it in @destinations { offer.is_from(it) }
  }

  claim every it in @destinations { has_every_class(result, it) }
  claim if @has_distinct_ids() { is_in_class_order(result) }

  var offers = List<Offer>()
  for at, destination in @destinations {
    invariant offers == @destinations[..at].flat_map(it => it.offers())
    invariant every offer in offers {
      any i in 0..at { offer.is_from(@destinations[i]) }
    }

    invariant every i in 0..at { has_every_class(offers, @destinations[i]) }
    invariant if @has_distinct_ids() { is_in_class_order(offers) }

    offers.append(destination.offers())
  }

  offers
}

pub fn Schedules.served_by(self, leg_id: Str) -> List<Offer> {
  @offers().filter(offer => offer.route.has(leg_id))
}

// Gives none if a leg is missing, since skipping it would make a deadline too late.
pub fn Schedules.legs_of(self, route: [Text]) -> List<Leg>? {
  claim (result is none) == route.any(id => @leg(id) is none)
  claim if result is some(legs) {
    legs.size == route.size and every i in 0..route.size { @leg(route[i]) == legs[i] }
  }

  var found = List<Leg>()
  for id in route { found.push(try @leg(id)) }
  found
}

pub fn Schedules.deadline(self, route: [Text], arrive_by: Day) -> Date? {
  claim if @legs_of(route) is some(legs) {
    result == deadlines.last_posting_date(@calendar, legs, arrive_by)
  } else {
    result is none
  }

  deadlines.last_posting_date(@calendar, try @legs_of(route), arrive_by)
}

// One class of mail to a destination, with its deadline. It has none if no day would get mail there
// in time. The id and the name are the destination's.
pub data Line { id: Text, name: Text, class: Class = :standard, date: Date? }

pub fn Line.line_id(self) -> LineId { LineId { id: @id, class: @class } }

// What staff call this line, given every line of its destination.
pub fn Line.title_among(self, lines: [Line]) -> Text {
  classes.title(@name, @class, lines.all(it => it.id != @id or it.class == :standard))
}

// The destination that a published line stands for now.
pub fn Schedules.destination_for(self, line: Line) -> Destination? {
  spec is_named = @destinations.any(it => labels.are_alike(it.plan.name, line.name))
  claim if is_named {
    result is some(found)
      and @destinations.has(found)
      and labels.are_alike(found.plan.name, line.name)
  } else {
    result == @destination(line.id)
  }

  claim if @destination(line.id)?.plan.name == line.name { result == @destination(line.id) }

  labels.counterpart(
    @destinations,
    line.name,
    name_of: it => it.plan.name,
    has_id: it => it.id == line.id,
    fits: _ => true,
  )
}

// The route that a published line stands for now. It never borrows another class's.
pub fn Schedules.route_for(self, line: Line) -> Route? {
  claim if @destination_for(line) is some(found) {
    result == found.plan.route(line.class)
  } else {
    result is none
  }

  (try @destination_for(line)).plan.route(line.class)
}

pub fn Schedules.lines(self, arrive_by: Day) -> List<Line> {
  @offers().map(it => it.with_date(@deadline(it.route, arrive_by)))
}

pub fn Schedules.with_leg(self, changed: Leg) -> Schedules {
  Schedules { ..self, legs: @legs.map(leg => if leg.id == changed.id { changed } else { leg }) }
}
