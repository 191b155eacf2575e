import tasks
import test_tabs
import server/scenarios { TestClient, anonymous, checkpoint, kill, start }
import ./account
import ./main { play }
import ./people
import ./reset
import ./roles { Role }
import ./testing/staff {
  accept, clerk, id_of, invited, mailed_code, postmaster, send_invitation, signed_in,
}

test "the postmaster invites a clerk, demotes them, and disables them" with scenarios, test_tabs {
  play(() => {
    (office, since) = (signed_in("admin").open_tab("/account"), checkpoint())
    office.click("Account")
    office.click("People")
    office.type("Their name", "ann")
    office.type("Their email", "ann@example.com")
    office.type("Their role", "clerk")
    office.click("Invite")
    accept(mailed_code("ann", since))

    ann = signed_in("ann")
    expect ann.send(Server.people.list()).size == 2
    office.click("Make ann@example.com trainee")
    expect ann.send(Server.people.list()) fails e and e.kind is :forbidden
    office.click("Disable ann@example.com")
    expect ann.send(Server.people.list()) fails e and e.kind is :signed_out
  })
}

test "a clerk invites a trainee, and disables them" with scenarios {
  play(() => {
    ann = clerk("ann")
    accept(send_invitation(ann, "tim", :trainee))
    tim = signed_in("tim")
    expect tim.send(Server.account.my_role()) == :trainee
    ann.send(Server.people.set_disabled(id_of(ann, "tim"), true))
    expect tim.send(Server.account.my_role()) fails e and e.kind is :signed_out
  })
}

test "a clerk enables a trainee whom the postmaster disabled" with scenarios {
  play(() => {
    (ann, (_, tim_id)) = (clerk("ann"), invited("tim"))
    postmaster().send(Server.people.set_disabled(tim_id, true))
    ann.send(Server.people.set_disabled(tim_id, false))
    expect signed_in("tim").send(Server.account.my_role()) == :trainee
  })
}

test "a clerk can't give a role, or change their equals or the postmaster" with scenarios {
  play(() => {
    ((ann, _), _) = (invited("ann", :clerk), invited("bo", :clerk))
    inviting = Server.people.invite("cy", "cy@example.com", :clerk)
    expect ann.send(inviting) fails e and e.kind is :forbidden
    for person in ann.send(Server.people.list()) {
      expect ann.send(Server.people.set_disabled(person.id, true)) fails e and e.kind is :forbidden
    }
  })
}

test "a postmaster can disable another, even the first, but not themselves" with scenarios {
  play(() => {
    ((ann, ann_id), first) = (invited("ann", :postmaster), signed_in("admin"))
    ann.send(Server.people.set_disabled(id_of(ann, "admin"), true))
    expect first.send(Server.people.list()) fails e and e.kind is :signed_out
    expect ann.send(Server.people.set_disabled(ann_id, true)) fails e and e.kind is :forbidden
  })
}

// ## Invitations end with their sender's role

// Everyone under People, as in "ann clerk".
fn listed(staff: TestClient) -> List<Text> {
  staff.send(Server.people.list()).map(person => "{person.name} {person.role.name}")
}

test "a postmaster who is disabled or demoted can't come back by an invitation" with scenarios {
  is_demoted = each(false, true)
  play(() => {
    (pat, (ann, ann_id)) = (postmaster(), invited("ann", :postmaster))
    link = send_invitation(ann, "bo", :postmaster)
    accept(send_invitation(ann, "cy", :clerk))
    if is_demoted {
      pat.send(Server.people.set_role(ann_id, :clerk))
    } else {
      pat.send(Server.people.set_disabled(ann_id, true))
    }

    expect accept(link) fails e and e.kind is :invalid
    expect listed(pat)[2..] == ["cy clerk"]
    if is_demoted {
      pat.send(Server.people.set_role(ann_id, :postmaster))
    } else {
      pat.send(Server.people.set_disabled(ann_id, false))
    }

    expect accept(link) fails e and e.kind is :invalid
    accept(send_invitation(pat, "bo", :postmaster))
    expect signed_in("bo").send(Server.account.my_role()) == :postmaster
    expect signed_in("cy").send(Server.account.my_role()) == :clerk
  })
}

test "an invitation that someone else has sent again outlasts its first sender" with scenarios {
  play(() => {
    (pat, (ann, ann_id)) = (postmaster(), invited("ann", :clerk))
    tims_link = send_invitation(ann, "tim", :trainee)
    _ = send_invitation(ann, "una", :trainee)
    unas_link = send_invitation(pat, "una", :trainee)
    pat.send(Server.people.set_disabled(ann_id, true))
    expect accept(tims_link) fails e and e.kind is :invalid
    accept(unas_link)
    expect listed(pat) == ["Postmaster postmaster", "ann clerk", "una trainee"]
  })
}

test "an invitation that races its sender's removal doesn't outlast them" with scenarios {
  set_time_limit(2m)
  is_demoted = each(false, true)
  play(() => {
    (pat, (ann, ann_id)) = (postmaster(), invited("ann", :postmaster))
    link = send_invitation(ann, "bo", :postmaster)
    callers = [copy pat, ann, anonymous()]
    requests = [
      if is_demoted {
        Server.people.set_role(ann_id, :clerk)
      } else {
        Server.people.set_disabled(ann_id, true)
      },
      Server.people.invite("cy", "cy@example.com", :postmaster),
      Server.reset.set_password(link, "a-password"),
    ]
    replies = simulate(only: [], () => tasks.map_index(3, i => callers[i].post_call(requests[i])))
    expect replies[0].status() == 200
    expect listed(pat)[2..] == if replies[2].status() == 200 { ["bo postmaster"] } else { [] }
  })
}

// ## Against a plain model

// Ann begins as a postmaster and Bo as a clerk. Nobody changes the admin's account.
type Who = admin | ann | bo | cy | di
type Colleague = Who where it != :admin
type Newcomer = Who where it is :cy | :di

type Step =
  | invite(by: Who, Newcomer, Role)
  | accept(Newcomer)
  | withdraw(by: Who, Newcomer)
  | set_role(by: Who, Colleague, Role)
  | set_disabled(by: Who, Colleague, Bool)
  | crash

type Steps = List<Step> where 8 <= it.size <= 20

// There's a sender until the invitation is accepted, and a link while it would be.
data Account { role: Role, is_disabled: Bool = false, sender: Who? = none, link: Text? = none }
data Model { accounts: Map<Who, Account>, mailed: List<Text> = [] }

// The tests above cover who may do what, so the model just follows whether a call was allowed.
fn Model.is_allowed(self, by: Who, call: fn(TestClient) -> Int) -> Bool {
  caller = @accounts.get(by) else return false
  if caller.is_disabled or caller.sender is not none { return false }
  status = call(signed_in(by.name))
  expect status is 200 | 400 | 403 | 409
  status == 200
}

fn Model.take_step(edit self, step: Step) {
  match step {
    :invite(by, who, role) => {
      (since, inviting) =
        (checkpoint(), Server.people.invite(who.name, "{who.name}@example.com", role))
      if not @is_allowed(by, caller => caller.post_call(inviting).status()) { return }
      link = mailed_code(who.name, since)
      @accounts[who] = Account { role, sender: by, link }
      @mailed.push(link)
    }
    :accept(who) => if edit @accounts.get(who) is some(account)
        and account.link.take() is some(link) {
      accept(link)
      account.sender = none
    }
    :withdraw(by, who) => if @accounts.has(who) {
      withdrawing = Server.people.withdraw(id_of(postmaster(), who.name))
      if not @is_allowed(by, caller => caller.post_call(withdrawing).status()) { return }
      @accounts.retain((other, _) => other != who)
    }
    :set_role(by, who, role) => {
      was = copy (@accounts.get(who) else return)
      setting = Server.people.set_role(id_of(postmaster(), who.name), role)
      if not @is_allowed(by, caller => caller.post_call(setting).status()) { return }
      @accounts[who].role = role
      if was.sender is not none and role != was.role { @accounts[who].sender = by }
      if Int(role) < Int(was.role) { @accounts.retain((_, it) => it.sender != who) }
    }
    :set_disabled(by, who, is_disabled) => if @accounts.has(who) {
      setting = Server.people.set_disabled(id_of(postmaster(), who.name), is_disabled)
      if not @is_allowed(by, caller => caller.post_call(setting).status()) { return }
      @accounts[who].is_disabled = is_disabled
      if is_disabled {
        @accounts[who].link = none
        @accounts.retain((_, it) => it.sender != who)
      }
    }
    :crash => {
      kill()
      start([])
    }
  }
}

fn compare_with_model(steps: [Step]) {
  play(() => {
    var model = Model { accounts: Map() }
    model.accounts[:admin] = Account { role: :postmaster }
    for (who, role) in [(Who.ann, Role.postmaster), (:bo, :clerk)] {
      _ = invited(who.name, role)
      model.accounts[who] = Account { role }
    }

    for step in steps {
      model.take_step(step)
      people = postmaster().send(Server.people.list())
      expect people.map(it => (it.email, it.role, it.is_disabled, it.is_invited))
        == model.accounts.map((who, it) => {
          (Text("{who.name}@example.com"), it.role, it.is_disabled, it.sender is not none)
        })
    }

    for link in model.mailed {
      reply = anonymous().post_call(Server.reset.set_password(link, "a-password"))
      expect reply.status()
        == if model.accounts.any((_, it) => it.link == link) { 200 } else { 400 }
    }
  })
}

test "the people who are listed, and the links that work, agree with a plain model" (steps: Steps)
    with scenarios {
  set_time_limit(5m)
  opening: List<Step> = [:invite(:ann, :cy, :postmaster), :invite(:bo, :di, :trainee)]
  compare_with_model(opening + steps)
}

// Generated steps seldom remove just the person who last touched an invitation.
test "they also agree after each thing that can happen to an invitation, and then to its sender"
    with scenarios {
  set_time_limit(5m)
  change: Step = each(
    :invite(:ann, :cy, :trainee),
    :set_role(:ann, :cy, :postmaster),
    :set_role(:ann, :cy, :trainee),  // This is the role that it has.
    :set_disabled(:ann, :cy, true),
    :set_role(:admin, :bo, :postmaster),
    :accept(:cy),
    :withdraw(:ann, :cy),
    :crash,
  )
  removal: Step = each(
    :set_disabled(:admin, :ann, true),
    :set_disabled(:admin, :bo, true),
    :set_role(:admin, :ann, :clerk),
    :set_role(:admin, :bo, :clerk),
    :set_role(:admin, :bo, :trainee),
  )
  compare_with_model([:invite(:bo, :cy, :trainee), change, removal])
}
