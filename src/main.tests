// The ways to run the real main in a scene, on a simulated network, disk and clock. The scenes are
// in scenes/, with a file for each subject.
//
// One whose title begins "whatever fails" runs many times, with a different fault inside
// `simulate`: a crash, a power loss, a full disk or a failed sync, at each write in turn.
import server/scenarios { start }
import ./scenes/client { mpho_token, neo_token }

const both_supervisors = "SUPERVISORS=neo:{neo_token},mpho:{mpho_token}"
const usual_settings: List<Str> = ["--listen", "127.0.0.1:8090", "--pace", "1s", both_supervisors]

pub fn with_server(scenario: fn()) { scenarios.run(main, settings: usual_settings, scenario) }

// Leaves it to the scene to start the server.
pub fn with_stopped_server(settings: [Str], scenario: fn()) {
  scenarios.run(main, autostart: false, settings: settings, scenario)
}

// Starts the server on a data folder that has these files.
pub fn with_saved_data(files: [(Str, [u8])], scenario: fn()) {
  with_stopped_server(usual_settings, () => {
    for (name, contents) in files { scenarios.write_file("data/{name}", contents) }
    start([])
    scenario()
  })
}
