// Runs the real server on a simulated network, disk and clock, for the tests in scenes/.
import server/scenarios

const admin_settings: [Text] = ["ADMIN_NAME=admin", "ADMIN_PASSWORD=admin password"]

pub fn with_server(scene: fn()) { scenarios.run(main, settings: admin_settings, scene) }

// The folder's own passwords were hashed outside the tests, so this adds the admin ann.
pub fn with_old_data(folder: [(Str, [u8])], scene: fn()) {
  paths = folder.map(file => "data/{file.0}")
  files = List.filled_by(folder.size, i => (paths[i][..], folder[i].1))
  new_admin: [Str] = ["ADMIN_NAME=ann", "ADMIN_PASSWORD=ann password"]
  scenarios.run(main, settings: new_admin, files: files, scene)
}
