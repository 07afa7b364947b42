// Scenes run the real main on a simulated network, disk and clock. AGENTS.md says where each goes.
import server/scenarios
import ./helpers/users { joined }  // so that stet eval has it

// Starts the server and runs a scene.
pub fn play(scene: fn()) { play_with_admin("admin@example.com", scene) }

pub fn play_with_admin(address: Str, scene: fn()) {
  settings: [Str] = [
    "ADMIN_EMAIL={address}",
    "ADMIN_PASSWORD=a-password",
    "SMTP={scenarios.mail_relay_address("smtp")}",
    "MAIL_FROM=app@example.com",
    "SITE_URL=https://app.example",
  ]

  scenarios.run(main, settings: settings, scene)
}
