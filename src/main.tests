// Scenes run the real main on a simulated network, disk and clock.
import test_tabs { open_tab }  // so that stet eval has it
import server/scenarios
import ./account { signed_in }                  // so that stet eval has it
import ./sample { load_sample, sample_person }  // so that stet eval has it
import ./school { open_school }                 // so that stet eval has it

pub fn test_settings() -> List<Text> {
  [
    "ADMIN_EMAIL=head@example.com",
    "ADMIN_PASSWORD=a-password",
    "SMTP={scenarios.mail_relay_address("smtp")}",
    "MAIL_FROM=app@example.com",
    "SITE_URL=https://app.example",
  ]
}

// Starts the server and runs a scene.
pub fn play(scene: fn()) { scenarios.run(main, settings: test_settings(), scene) }
