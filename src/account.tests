import test_tabs { css, open_tab }
import server/scenarios { anonymous, becomes_true, wait }
import ./main { play }
import ./people
import ./testing/offices { published_sample }
import ./testing/screens { sign_in_by_form }
import ./testing/staff { invited, trainee }

test "signing in takes the right password, which its owner can change" with scenarios, test_tabs {
  play(() => {
    (_, tab) = (trainee("ann"), open_tab("/account"))
    sign_in_by_form(tab, "ann", "a-wrong-one")
    expect tab.is_visible("Those details don't match an account.")
    sign_in_by_form(tab, "ann", "a-password")
    tab.type("Current password", "a-password")
    tab.type("New password", "another-password")
    tab.click("Change password")
    expect tab.is_visible("Your password has been changed.")
  })
}

test "when a session ends, a sign-in form covers the poster until they go on as a visitor"
    with scenarios, test_tabs {
  play(() => {
    (pat, (ann, ann_id)) = (published_sample(), invited("ann", :clerk))
    tab = ann.open_tab("/")
    wait(10s)
    pat.send(Server.people.set_disabled(ann_id, true))
    expect becomes_true(1m, () => tab.is_visible("Your session has ended."))
    expect tab.count(css(".signed-out .poster")) == 1
    expect tab.texts(css("dialog :is(a, button)"))
      == ["Sign in", "Forgot your password?", "Continue as a visitor"]

    tab.click("Continue as a visitor")
    expect tab.count(css(".poster .name")) == 9 and tab.count(css(".signed-out")) == 0
    expect tab.texts(css(".shell > header a")) == ["Last Posting Dates", "Staff sign-in"]
  })
}

test "nobody joins without an invitation" with scenarios {
  play(() => {
    for code in [none, some(Text(""))] {
      joining = Server.account.join("bo", "bo@example.com", "a-password", code)
      expect anonymous().send(joining) fails e
        and e.kind is :forbidden
        and e.message == "You need an invitation to join."
    }

    expect anonymous().send(Server.account.sign_in("bo@example.com", "a-password")) fails _
  })
}
