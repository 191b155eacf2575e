// Scenes run the real main on a simulated network, disk and clock.
import server/scenarios
import ./testing/staff { clerk, postmaster, trainee }  // so that stet eval has them

// Starts the server and runs a scene.
pub fn play(scene: fn()) { play_from([], scene) }

// The same, with a data folder that starts with these files.
pub fn play_from(saved: [(Str, [u8])], scene: fn()) {
  files = saved.map(((name, bytes)) => (Text("data/{name}"), bytes))
  settings: [Str] = [
    "ADMIN_EMAIL=admin@example.com",
    "ADMIN_PASSWORD=a-password",
    "SMTP={scenarios.mail_relay_address("smtp")}",
    "MAIL_FROM=app@example.com",
    "SITE_URL=https://app.example",
  ]

  scenarios.run(main, settings: settings, files: files.map(it => (it.0[..], it.1)), scene)
}
