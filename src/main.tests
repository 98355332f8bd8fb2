// Scenes run the real main on a simulated network, disk and clock. fixtures.tests has their
// helpers.
import server/scenarios
import ./fixtures { joined, signed_in }  // so that stet eval has them

// Starts the server and runs a scene. `stet eval` only finds this while it takes nothing else.
pub fn play(scene: fn()) { play_on_disk([], scene) }

// The same, with these files already on the disk, each as its path and its bytes.
pub fn play_on_disk(files: [(Str, [u8])], scene: fn()) {
  settings: [Str] = [
    "ADMIN_EMAIL=admin@example.com",
    "ADMIN_PASSWORD=a-password",
    "SMTP={scenarios.mail_relay_address("smtp")}",
    "MAIL_FROM=app@example.com",
    "SITE_URL=https://app.example",
  ]

  scenarios.run(main, settings: settings, files: files, scene)
}
