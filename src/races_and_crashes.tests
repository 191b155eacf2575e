// What happens between people, and when the network or the server fails.
import calls { Seen }
import tasks
import test_tabs { css }
import server/scenarios { becomes_true, kill, start, wait }
import ../share/schedules { Plan }
import ../share/testing/examples { disrupted }
import ./destinations
import ./disruptions
import ./editions
import ./legs
import ./main { play }
import ./testing/changes { add_leg }
import ./testing/offices { TestOffice, published_office, small_office }
import ./testing/replies { leg_of, proposal, public_lines }
import ./testing/screens { visitor_tab }
import ./testing/staff { invited }

test "when two postmasters publish at once, there's one edition" with scenarios {
  play(() => {
    masters = [small_office().pat, invited("max", :postmaster).0]
    seen = Seen.of(proposal(masters[0]))
    replies = simulate(
      only: [],
      () => tasks.map_index(
        2,
        i => masters[i].post_call(Server.editions.publish(seen, "From {i}")),
      ),
    )
    expect replies.count(reply => reply.contains("nothing was published")) == 1
    expect masters[0].send(Server.editions.list()).size == 1
  })
}

test "a disruption that races a publication either stops it or puts a warning on it"
    with scenarios {
  play(() => {
    TestOffice { pat, ann, ferry, .. } = small_office()
    staff = [copy pat, ann]
    requests = [
      Server.editions.publish(Seen.of(proposal(pat)), ""),
      Server.disruptions.add(ferry, disrupted(21, 21, :canceled)),
    ]
    replies = simulate(only: [], () => tasks.map_index(2, i => staff[i].post_call(requests[i])))
    if replies[0].status() == 200 {
      expect public_lines() == ["Holm 20 too_late", "Skerry 20 too_late", "Mainland 23"]
    } else {
      expect replies[0].contains("nothing was published")
        and pat.send(Server.editions.list()).is_empty()
    }
  })
}

test "a leg can't be both removed and put on a route" with scenarios {
  play(() => {
    TestOffice { pat, ann, .. } = small_office()
    sled = add_leg(ann, "Sled", [:monday], 1)
    removing = Server.legs.remove(Seen.of(leg_of(ann, sled)))
    using = Server.destinations.add(Plan { name: "Pole", standard: [sled] })
    replies = simulate(only: [], () => tasks.map_index(2, i => if i == 0 {
      pat.post_call(removing)
    } else {
      ann.post_call(using)
    }))

    expect replies.map(reply => Int(reply.status())).sorted() == [200, 400]
  })
}

test "a poster is published once, whatever the network does" with scenarios, test_tabs {
  play(() => {
    TestOffice { pat, .. } = small_office()
    tab = pat.open_tab("/publish")
    tab.set_network(each(:lost_request(1), :lost_reply(1), :repeat(5s)))
    tab.click("Publish the poster")
    wait(45s)
    expect pat.send(Server.editions.list()).size == 1 and tab.address() == "/"
  })
}

test "a poster is published once, even if the server crashes or its disk fails" with scenarios {
  set_time_limit(5m)
  play(() => {
    TestOffice { pat, .. } = small_office()
    publishing = Server.editions.publish(Seen.of(proposal(pat)), "")
    same_call = pat.with_header("idempotency-key", "first-edition")
    _ = simulate(() => same_call.post_call(publishing))
    same_call.send(publishing)
    expect pat.send(Server.editions.list()).size == 1
  })
}

test "the lobby's screen still gets warnings after a restart" with scenarios, test_tabs {
  play(() => {
    TestOffice { ann, ferry, .. } = published_office()
    lobby = visitor_tab()
    kill()
    wait(5m)
    start([])
    ann.send(Server.disruptions.add(ferry, disrupted(21, 21, :canceled)))
    expect becomes_true(2m, () => lobby.texts(css(".warned .name")) == ["Holm", "Skerry"])
  })
}
