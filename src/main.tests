// Scenes run the real main on a simulated network, disk and clock.
import test_tabs { css }
import server/scenarios { anonymous, checkpoint }
import ../share/deadlines { relief }
import ./account { mailed_code }
import ./editions { publish_draft, visitor_tab }
import ./reset
import ./specials
import ./people { clerk, postmaster, trainee }  // so that stet eval has them

// Starts the server and runs a scene. Put any settings that the server needs here, as in "LIMIT=5".
pub fn play(scene: fn()) { play_from([], scene) }

// The same, on a disk that starts with these files.
pub fn play_from(files: [(Str, [u8])], scene: fn()) {
  settings: [Str] = [
    "ADMIN_EMAIL=admin@example.com",
    "ADMIN_PASSWORD=a-password",
    "SMTP={scenarios.mail_relay_address("smtp")}",
    "MAIL_FROM=app@example.com",
    "SITE_URL=https://app.example",
  ]

  scenarios.run(main, settings: settings, files: files, scene)
}

// The last build before there were classes saved these. Its postmaster loaded the sample, published
// it, canceled the ferry of December 21, and published again.
const old_start: [u8] = embed "before_classes/state.0"
const old_log: [u8] = embed "before_classes/state.1"
const old_end: [u8] = embed "before_classes/state.end"

test "data from before there were classes reads as it did" with scenarios, test_tabs {
  files: [(Str, [u8])] = [
    ("data/state.0", old_start),
    ("data/state.1", old_log),
    ("data/state.end", old_end),
  ]
  play_from(files, () => {
    lobby = visitor_tab()
    expect lobby.texts(css(".group li")) == [
      "Antarctic stations", "Australia", "Japan", "France", "Germany",
      "Great HolmChanged from Tue, Dec 21", "Outer SkerriesChanged from Tue, Dec 21",
      "Rest of the mainland", "Town and county",
    ]
    expect lobby.texts(css(".group:has(.changed) h3")) == ["Friday December 17"]

    // A scene can't check a password that was saved outside it.
    since = checkpoint()
    anonymous().send(Server.reset.send_link("admin@example.com"))
    anonymous().send(Server.reset.set_password(mailed_code("admin", since), "a-password"))
    pat = postmaster()
    desk = pat.open_tab("/publish")
    expect desk.is_visible("The poster matches the schedules.") and desk.count(css(".waiting")) == 0
    expect publish_draft(pat) fails e and e.message.contains("already says")

    desk.visit("/history")
    expect desk.texts(css(".changes strong"))
      == ["Island ferry: Canceled on Tue, Dec 21, 2027 (Gales)", "Loaded the sample office"]
    expect desk.texts(css(".moves .name")) == ["Great Holm", "Outer Skerries"]
    expect desk.texts(css(".moves ins")) == ["Fri, Dec 17, 2027", "Fri, Dec 17, 2027"]

    // Its legs were saved with no place for special departures, and can be given one.
    pat.send(Server.specials.add("ferry", relief(22, 1)))
    desk.visit("/publish")
    expect desk.texts(css(".correction ins")) == ["Wed, Dec 22", "Wed, Dec 22"]
  })
}
