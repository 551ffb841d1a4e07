// Scenes run the real main on a simulated network, disk and clock.
import server/scenarios
import ./helpers/accounts { joined, signed_in }  // so that stet eval has them

// Put any settings that the server needs here, as in "LIMIT=5".
pub fn settings_for(relay: Str) -> List<Text> {
  [
    "ADMIN_EMAIL=admin@example.com",
    "ADMIN_PASSWORD=a-password",
    "SMTP={relay}",
    "MAIL_FROM=app@example.com",
    "SITE_URL=https://app.example",
  ]
}

// Starts the server and runs a scene. This isn't in helpers/, since `stet eval` looks for it here.
pub fn play(scene: fn()) {
  scenarios.run(main, settings: settings_for(scenarios.mail_relay_address("smtp")), scene)
}
