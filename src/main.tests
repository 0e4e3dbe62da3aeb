// Scenes run the real main on a simulated network, disk and clock.
import server/scenarios
import ./helpers/cataloging { object_id }      // so that stet eval has it
import ./helpers/storerooms { with_samples }   // so that stet eval has it
import ./helpers/users { invited, signed_in }  // so that stet eval has them

// Starts the server and runs a scene. Put any settings that the server needs here, as in "LIMIT=5".
// `data` has the files that its data folder starts with.
pub fn play(data: [(Str, [u8])] = [], scene: fn()) {
  settings: [Str] = [
    "ADMIN_EMAIL=admin@example.com",
    "ADMIN_PASSWORD=a-password",
    "SMTP={scenarios.mail_relay_address("smtp")}",
    "MAIL_FROM=app@example.com",
    "SITE_URL=https://app.example",
  ]

  paths = data.map(file => "data/{file.0}")
  files = List.filled_by(data.size, i => (paths[i][..], data[i].1))
  scenarios.run(main, settings: settings, files: files, scene)
}
