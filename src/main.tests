// Scenes run the real main on a simulated network, disk and clock.
import server/scenarios
import ./account { joined }  // so that stet eval has it

// Starts the server and runs a scene. The searches and the model send calls far faster than a
// person, and would take a 429 for an ordinary refusal, so this lifts the limit on their pace.
pub fn play(scene: fn()) { play_with(["CALLS_PER_SECOND=1000000"], scene) }

pub fn play_at_usual_pace(scene: fn()) { play_with([], scene) }

fn play_with(extra_settings: [Str], scene: fn()) {
  settings: List<Str> = [
    "ADMIN_EMAIL=admin@example.com",
    "ADMIN_PASSWORD=a-password",
    "SMTP={scenarios.mail_relay_address("smtp")}",
    "MAIL_FROM=app@example.com",
    "SITE_URL=https://app.example",
  ]

  scenarios.run(main, settings: settings + extra_settings, scene)
}
