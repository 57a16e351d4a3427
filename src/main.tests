// Scenes run the real main on a simulated network, disk and clock.
import server/scenarios
import ./office { Office }  // so that stet eval has it

// Starts the server and runs a scene.
pub fn play(scene: fn()) { play_on([], scene) }

// The same, on an embedded data folder that an earlier release saved.
pub fn play_on(folder: [(Str, [u8])], scene: fn()) {
  paths: List<Text> = folder.map(file => "data/{file.0}")
  var files = List<(Str, [u8])>()
  for at, (_, bytes) in folder { files.push((paths[at], bytes)) }

  settings: [Str] = [
    "SMTP={scenarios.mail_relay_address("smtp")}",
    "MAIL_FROM=app@example.com",
    "SITE_URL=https://app.example",
  ]

  scenarios.run(main, settings: settings, files: files, scene)
}
