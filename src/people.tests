import test_tabs { open_tab }
import server/scenarios { TestClient, anonymous, checkpoint }
import ./account { mailed_code, signed_in }
import ./main { play }
import ./people
import ./reset
import ./roles { Role }

// Returns someone whom the admin has invited, and their account's id.
pub fn invited(name: Str, role: Role = :trainee) -> (TestClient, Text) {
  admin = signed_in("admin")
  accept(send_invitation(admin, name, role))
  (signed_in(name), id_of(admin, name))
}

// Returns the code in the link.
fn send_invitation(sender: TestClient, name: Str, role: Role) -> Text {
  since = checkpoint()
  sender.send(Server.people.invite(name, "{name}@example.com", role))
  mailed_code(name, since)
}

fn accept(code: Str) {
  anonymous().send(Server.reset.set_password(code, "a-password"))
}

pub fn trainee(name: Str) -> TestClient { invited(name, :trainee).0 }
pub fn clerk(name: Str) -> TestClient { invited(name, :clerk).0 }
pub fn postmaster() -> TestClient { signed_in("admin") }

fn id_of(staff: TestClient, name: Str) -> Text {
  everyone = staff.send(Server.people.list())
  copy (everyone.first_where(it => it.email == "{name}@example.com") else panic("not listed")).id
}

test "the postmaster invites a clerk, demotes them, and disables them" with scenarios, test_tabs {
  play(() => {
    (office, since) = (signed_in("admin").open_tab("/account"), checkpoint())
    office.click("Account")
    office.click("People")
    office.type("Their name", "ann")
    office.type("Their email", "ann@example.com")
    office.type("Their role", "clerk")
    office.click("Invite")
    anonymous().send(Server.reset.set_password(mailed_code("ann", since), "a-password"))

    ann = signed_in("ann")
    expect ann.send(Server.people.list()).size == 2
    office.click("Make ann@example.com trainee")
    expect ann.send(Server.people.list()) fails e and e.kind is :forbidden
    office.click("Disable ann@example.com")
    expect ann.send(Server.people.list()) fails e and e.kind is :signed_out
  })
}

test "a clerk invites a trainee, and disables them" with scenarios {
  play(() => {
    (ann, since) = (clerk("ann"), checkpoint())
    ann.send(Server.people.invite("tim", "tim@example.com", :trainee))
    anonymous().send(Server.reset.set_password(mailed_code("tim", since), "a-password"))
    tim = signed_in("tim")
    expect tim.send(Server.account.my_role()) == :trainee
    ann.send(Server.people.set_disabled(id_of(ann, "tim"), true))
    expect tim.send(Server.account.my_role()) fails e and e.kind is :signed_out
  })
}

test "a clerk can't give a role, or change their equals or the postmaster" with scenarios {
  play(() => {
    ((ann, _), _) = (invited("ann", :clerk), invited("bo", :clerk))
    inviting = Server.people.invite("cy", "cy@example.com", :clerk)
    expect ann.send(inviting) fails e and e.kind is :forbidden
    for person in ann.send(Server.people.list()) {
      expect ann.send(Server.people.set_disabled(person.id, true)) fails e and e.kind is :forbidden
    }
  })
}

test "a postmaster can disable another, even the first, but not themselves" with scenarios {
  play(() => {
    ((ann, ann_id), first) = (invited("ann", :postmaster), signed_in("admin"))
    ann.send(Server.people.set_disabled(id_of(ann, "admin"), true))
    expect first.send(Server.people.list()) fails e and e.kind is :signed_out
    expect ann.send(Server.people.set_disabled(ann_id, true)) fails e and e.kind is :forbidden
  })
}

// ## Invitations end with their sender's role

// Everyone under People, as in "ann clerk".
fn listed(staff: TestClient) -> List<Text> {
  staff.send(Server.people.list()).map(person => "{person.name} {person.role.name}")
}

test "a postmaster who is disabled or demoted can't come back by an invitation" with scenarios {
  is_demoted = each(false, true)
  play(() => {
    (pat, (ann, ann_id)) = (postmaster(), invited("ann", :postmaster))
    link = send_invitation(ann, "bo", :postmaster)
    accept(send_invitation(ann, "cy", :clerk))
    if is_demoted {
      pat.send(Server.people.set_role(ann_id, :clerk))
    } else {
      pat.send(Server.people.set_disabled(ann_id, true))
    }

    expect accept(link) fails e and e.kind is :invalid
    expect listed(pat)[2..] == ["cy clerk"]
    if is_demoted {
      pat.send(Server.people.set_role(ann_id, :postmaster))
    } else {
      pat.send(Server.people.set_disabled(ann_id, false))
    }

    expect accept(link) fails e and e.kind is :invalid
    accept(send_invitation(pat, "bo", :postmaster))
    expect signed_in("bo").send(Server.account.my_role()) == :postmaster
    expect signed_in("cy").send(Server.account.my_role()) == :clerk
  })
}

test "an invitation that someone else has sent again outlasts its first sender" with scenarios {
  play(() => {
    (pat, (ann, ann_id)) = (postmaster(), invited("ann", :clerk))
    tims_link = send_invitation(ann, "tim", :trainee)
    _ = send_invitation(ann, "una", :trainee)
    unas_link = send_invitation(pat, "una", :trainee)
    pat.send(Server.people.set_disabled(ann_id, true))
    expect accept(tims_link) fails e and e.kind is :invalid
    accept(unas_link)
    expect listed(pat) == ["Postmaster postmaster", "ann clerk", "una trainee"]
  })
}
