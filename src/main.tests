// Scenes run the real main on a simulated network, disk and clock.
import server/scenarios
import ./office { Office }  // so that stet eval has it

// Starts the server and runs a scene.
pub fn play(scene: fn()) { play_with([], scene) }

// The same, on a disk that starts with these files.
pub fn play_with(files: [(Str, [u8])], scene: fn()) {
  settings: [Str] = [
    "SMTP={scenarios.mail_relay_address("smtp")}",
    "MAIL_FROM=app@example.com",
    "SITE_URL=https://app.example",
  ]

  scenarios.run(main, settings: settings, files: files, scene)
}
