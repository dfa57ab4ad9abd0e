// Scenes run the real main on a simulated network, disk and clock.
import server/scenarios
import ./account { signed_in }   // so that stet eval has it
import ./sample { with_sample }  // so that stet eval has it

// Starts the server and runs a scene.
pub fn play(scene: fn()) { play_in_zone("UTC0", scene) }

pub fn play_in_zone(zone: Str, scene: fn()) {
  scenarios.run(main, settings: settings_in(zone), scene)
}

pub fn settings_in(zone: Str) -> List<Text> {
  [
    "ADMIN_EMAIL=admin@example.com",
    "ADMIN_PASSWORD=a-password",
    "SMTP={scenarios.mail_relay_address("smtp")}",
    "MAIL_FROM=app@example.com",
    "TZ={zone}",
    "SITE_URL=https://app.example",
  ]
}
