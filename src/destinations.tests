import test_tabs { BrowserTab, css, role }
import time { Date }
import server/scenarios { TestClient }
import ../share/schedules { Route }
import ../share/testing/examples { Gap, december, disrupted }
import ../share/transport { Service }
import ./closed_days
import ./disruptions
import ./history
import ./legs
import ./main { play }
import ./testing/changes { add_destination, add_leg }
import ./testing/offices { TestOffice, published_sample, small_office }
import ./testing/replies { destination_of, leg_of, proposal, warned }
import ./testing/screens { pick }

test "each destination is listed with its route and its deadline" with scenarios, test_tabs {
  play(() => {
    TestOffice { ann, .. } = small_office()
    ann.send(Server.closed_days.add(december(20), "Training"))
    tab = ann.open_tab("/destinations")
    expect tab.texts(css(".row-link")) == ["Holm", "Skerry", "Mainland"]
    expect tab.texts(css("td .route")) == ["Van → Ferry", "Van → Ferry", "Van"]
    expect tab.texts(css("td strong")) == ["Sat, Dec 18", "Sat, Dec 18", "Thu, Dec 23"]
  })
}

test "a clerk builds a route for a new destination" with scenarios, test_tabs {
  play(() => {
    tab = small_office().ann.open_tab("/destinations")
    tab.click("Add a destination")
    tab.type("Name", "Upland")
    tab.click("Add")
    expect tab.is_visible("A route needs 1 to 20 legs.")
    for name in ["fer", "van"] { pick(tab, "Add a leg to the route", name) }

    tab.click("Add")
    expect tab.texts(css("td .route"))[2] == "Ferry → Van"
    expect tab.texts(css("td strong"))[2] == "Tue, Dec 21"
  })
}

test "a clerk reorders a route, shortens it, and removes the destination"
    with scenarios, test_tabs {
  play(() => {
    TestOffice { ann, skerry, .. } = small_office()
    tab = ann.open_tab("/destinations/{skerry}")
    tab.focus("Move Van")
    for key in ["space", "arrowdown", "space"] { tab.press(key) }
    expect tab.texts(css(".preview strong")) == ["Tue, Dec 21"]
    tab.click("Take off Ferry")
    tab.click("Save the destination")
    expect tab.is_visible("The destination has been saved.")
    tab.click("Destinations")
    expect tab.texts(css("td strong")) == ["Mon, Dec 20", "Thu, Dec 23", "Thu, Dec 23"]

    tab.click("Skerry")
    tab.click("Remove this destination")
    tab.click("Remove")
    expect tab.texts(css(".row-link")) == ["Holm", "Mainland"]
  })
}

test "a route can't lose a leg, or be given one that's gone" with scenarios {
  play(() => {
    TestOffice { ann, ferry, van, .. } = small_office()
    expect ann.send(Server.legs.remove(Seen.of(leg_of(ann, ferry)))) fails e
      and e.message == "This leg is on 2 routes. Take it off before you remove it."

    sled = add_leg(ann, "Sled", [:monday], 1)
    ann.send(Server.legs.remove(Seen.of(leg_of(ann, sled))))
    expect add_destination(ann, "Pole", [sled]) fails e and e.message.contains("has been removed")
    expect add_destination(ann, "Pole", [van, van]) fails e and e.message.contains("each leg once")
    expect add_destination(ann, "HOLM", [van]) fails e and e.message.contains("has that name")
  })
}

test "a second space doesn't put a destination on the poster twice" with scenarios {
  play(() => {
    TestOffice { ann, van, ferry, .. } = small_office()
    _ = add_destination(ann, "Great Holm", [van, ferry])
    expect add_destination(ann, "Great  Holm", [van]) fails e
      and e.message.contains("has that name")
  })
}

table Unseen      | text: Str {
  nothing         | ""
  soft_hyphen     | "\u{ad}"
  zero_width      | "\u{200b}"
  direction_mark  | "\u{200e}"
  byte_order_mark | "\u{feff}"
}

table Spelling    | text: Str {
  usual           | "Île"
  capitals        | "ÎLE"
  separate_accent | "I\u{302}le"
}

test "nothing is given a name that reads like another's" (
  first_word: Spelling,
  gaps: (Gap, Gap),
  unseen: (Unseen, Unseen),
) with scenarios {
  twin: Text = "{first_word.text}{gaps.0.text}Ver{unseen.0.text}te{gaps.1.text}{unseen.1.text}"
  play(() => {
    TestOffice { ann, van, skerry, .. } = small_office()
    (plan, service) = (destination_of(ann, skerry).plan, leg_of(ann, van).service)

    // A reader can tell these apart.
    for name in ["Île Verte", "Ile Verte", "Île Ver te", "Île-Verte"] {
      _ = add_destination(ann, name, [add_leg(ann, name, [:monday], 1)])
    }

    replies = [
      ann.post_call(Server.destinations.add(Plan { ..plan, name: twin })),
      ann.post_call(Server.destinations.update(skerry, Edit.of(plan, Plan { ..plan, name: twin }))),
      ann.post_call(Server.legs.add(Service { ..service, name: twin })),
      ann.post_call(Server.legs.update(van, Edit.of(service, Service { ..service, name: twin }))),
    ]

    expect replies.all(reply => reply.status() == 400 and reply.contains("already has that name"))
  })
}

test "an edit is held to the same rules as a new destination" with scenarios {
  play(() => {
    TestOffice { ann, van, skerry, .. } = small_office()
    saved = destination_of(ann, skerry).plan
    refusals = [
      (Plan { ..saved, standard: [van, "gone"] }, "has been removed"),
      (Plan { ..saved, standard: [van, van] }, "each leg once"),
      (Plan { ..saved, name: "HOLM" }, "has that name"),
    ]

    for (plan, reason) in refusals {
      expect ann.send(Server.destinations.update(skerry, Edit.of(saved, plan))) fails e
        and e.message.contains(reason)
    }
  })
}

test "nobody overwrites or removes a destination that has changed since they saw it"
    with scenarios {
  play(() => {
    TestOffice { pat, ann, van, skerry, .. } = small_office()
    seen = destination_of(pat, skerry)
    rerouted = Plan { ..seen.plan, standard: [van] }
    _ = ann.send(Server.destinations.update(skerry, Edit.of(seen.plan, rerouted)))
    renaming = Edit.of(seen.plan, Plan { ..seen.plan, name: "Reef" })
    expect pat.send(Server.destinations.update(skerry, renaming)) fails e
      and e.code == "changed_elsewhere"
    expect pat.send(Server.destinations.remove(Seen.of(seen))) fails e
      and e.code == "changed_elsewhere"
    expect destination_of(pat, skerry).plan == rerouted
  })
}

test "a route has 1 to 20 legs" {
  sizes = [0, 1, 20, 21]
  expect sizes.filter(size => Route.of(List.filled_by(size, n => "{n}")) is not none) == [1, 20]
}

test "the journey is drawn for the deadline, or for any other day" with scenarios, test_tabs {
  play(() => {
    TestOffice { ann, ferry, skerry, .. } = small_office()
    ann.send(Server.disruptions.add(ferry, disrupted(21, 21, :canceled)))
    ann.send(Server.disruptions.add(ferry, disrupted(17, 17, :delayed(1))))
    ann.send(Server.closed_days.add(december(16), "Training"))
    tab = ann.open_tab("/destinations/{skerry}")
    expect tab.texts(css(".stats dd")) == ["Wed, Dec 15", "Fri, Dec 24, 2027"]
    expect tab.texts(css(".verdict")) == ["It arrives on Sun, Dec 19, in time."]
    expect tab.texts(css(".label small"))
      == ["Wed, Dec 15", "Wed, Dec 15 → Thu, Dec 16", "Fri, Dec 17 → Sun, Dec 19"]
    expect tab.attribute(css(".journey .posted"), "data-tip") == "Wed, Dec 15: Posted"
    expect tab.attribute(css(".journey .idle"), "data-tip") == "Thu, Dec 16: Waiting"
    expect tab.attribute(css(".journey .delayed"), "data-tip") == "Sun, Dec 19: Delay"
    expect tab.attribute(css(".journey .canceled"), "data-tip") == "Tue, Dec 21: Canceled"
    expect tab.count(css(".journey .traveling")) == 4 and tab.count(css(".journey .closed")) == 2
    expect tab.texts(css(".scale .due b")) == ["24"]

    tab.type("Try another day", "2027-12-17")
    expect tab.texts(css(".verdict")) == ["It arrives on Sat, Dec 25, 1 day late."]
    tab.type("Try another day", "2027-12-16")
    expect tab.texts(css(".verdict")) == ["The counter is closed that day."]

    tab.click("Destinations")
    tab.click("Mainland")
    expect tab.texts(css(".verdict")) == ["It arrives on Fri, Dec 24, in time."]
  })
}

test "a delayed departure that the mail doesn't take is drawn as delayed"
    with scenarios, test_tabs {
  play(() => {
    TestOffice { ann, van, skerry, .. } = small_office()
    ann.send(Server.disruptions.add(van, disrupted(22, 23, :delayed(2))))
    ann.send(Server.disruptions.add(van, disrupted(23, 23, :canceled)))
    tab = ann.open_tab("/destinations/{skerry}")
    expect tab.attribute(css(".journey .late"), "data-tip") == "Wed, Dec 22: Delayed departure"
    expect tab.attribute(css(".journey .canceled"), "data-tip") == "Thu, Dec 23: Canceled"
    expect tab.count(css(".journey .departure")) == 3  // Friday's van and ferry, and Saturday's van
    expect tab.count(css(".legend .late")) == 1
  })
}

// ## Unfinished routes

const leg_box = "Add a leg to the route"
const copy_box = "Start the route as a copy"

// Whether this box has a message of its own, which is drawn beside it.
fn has_message(tab: BrowserTab, box: Str) -> Bool {
  tab.attribute(box, "aria-invalid") == "true"
    and tab.count(css(".route-fields .field-error", showing: "clear this box")) > 0
}

fn saved_classes(client: TestClient, name: Str) -> List<Class> {
  proposal(client).poster.lines.filter(line => line.name == name).map(line => line.class)
}

test "a misspelled leg doesn't save half a route, or take a warning off the poster"
    with scenarios, test_tabs {
  play(() => {
    pat = published_sample()
    pat.send(Server.disruptions.add("ferry", disrupted(21, 21, :canceled)))
    (saved, changes) = (destination_of(pat, "holm"), pat.send(Server.history.page(none)))
    tab = pat.open_tab("/destinations/holm")
    tab.click("Take off Island ferry")
    pick(tab, leg_box, "suply")
    expect destination_of(pat, "holm") == saved
    tab.click("Save the destination")
    expect has_message(tab, leg_box) and tab.value(leg_box) == "suply"
    expect tab.texts(css(".route-leg")) == ["Collection van", "Local delivery"]

    pick(tab, leg_box, "")
    pick(tab, copy_box, "zzz")
    expect destination_of(pat, "holm") == saved and pat.send(Server.history.page(none)) == changes
    expect warned().has("Great Holm 21 too_late")
  })
}

test "a leg that's typed in full but not picked isn't dropped" with scenarios, test_tabs {
  play(() => {
    pat = published_sample()
    tab = pat.open_tab("/destinations")
    tab.click("Add a destination")
    tab.type("Name", "Chile")
    pick(tab, leg_box, "van")
    tab.type(leg_box, "Supply ship")
    tab.press("tab")
    tab.click("Add")
    expect saved_classes(pat, "Chile").is_empty()
    expect tab.is_visible("New destination") and has_message(tab, leg_box)

    tab.press_in(leg_box, "arrowdown")
    tab.click(css("[role=option]", text: "Supply ship"))
    tab.click("Add")
    chile = proposal(pat).poster.lines.first_where(line => line.name == "Chile")
    expect chile?.date == Date.of(2027, 11, 25)
  })
}

test "spaces alone in a route's boxes don't stop it from being saved" with scenarios, test_tabs {
  play(() => {
    pat = published_sample()
    tab = pat.open_tab("/destinations/holm")
    tab.click("Take off Local delivery")
    for box in [leg_box, copy_box] {
      tab.type(box, "  ")
      tab.press("tab")
    }

    tab.click("Save the destination")
    expect tab.is_visible("The destination has been saved.")
    expect destination_of(pat, "holm").plan
      == Plan { name: "Great Holm", standard: ["van", "ferry"] }
  })
}

// Both boxes have a match for "r", and none for "zzz". Escape closes the list of matches, but
// without one it would close the dialog.
const box_entries: [(Str, [Str])] = [
  ("zzz", ["enter"]), ("zzz", ["shift+enter"]), ("zzz", ["escape", "enter"]), ("zzz", ["tab"]),
  ("r", ["escape", "enter"]), ("r", ["tab"]), ("r", ["shift+enter"]), ("r", ["enter"]),
  ("", ["enter", "enter"]), ("", ["shift+enter"]),
]

test "only the button saves a route, and only once no ticked class's box holds text"
    with scenarios, test_tabs {
  set_time_limit(5m)
  (is_new, class) = (each(false, true), each(Class.economy, Class.standard, Class.express))
  play(() => {
    TestOffice { ann, skerry, .. } = small_office()
    tab = ann.open_tab(if is_new { "/destinations" } else { "/destinations/{skerry}" })
    if is_new { tab.click("Add a destination") }
    button: Str = if is_new { "Add" } else { "Save the destination" }

    // The form is valid from here on, and has something to save.
    tab.type("Name", "Reef")
    for other in [Class.economy, Class.express] { tab.click(role(:checkbox, other.title)) }
    for it in Class.all {
      pick(tab, "Start the {it.title} route as a copy", "mainland")
    }

    boxes: List<Text> = [
      "Add a leg to the {class.title} route",
      "Start the {class.title} route as a copy",
    ]
    for box in boxes {
      for (text, keys) in box_entries {
        tab.type(box, text)
        for key in keys { tab.press(key) }
        expect saved_classes(ann, "Reef").is_empty()
        if tab.value(box).is_empty() { continue }
        tab.click(button)
        expect saved_classes(ann, "Reef").is_empty() and has_message(tab, box)
      }
    }

    // Text that goes with its class doesn't stop the others from being saved.
    for box in boxes { tab.type(box, "zzz") }
    tab.click(role(:checkbox, class.title))
    tab.click(button)
    expect saved_classes(ann, "Reef") == Class.all.filter(it => it != class)
  })
}
