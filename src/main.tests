// Runs the real main on a simulated network and clock, for the tests in scenes/. Those have a file
// for each subject, and share the helpers in caller.tests and playbacks.tests.
import server/scenarios
import ./scenes/playbacks { apid }

pub fn with_options(options: Str, scenario: fn()) {
  settings: List<Text> = "--listen 127.0.0.1:8090 {options}".words().map(word => copy word)
  scenarios.run(main, settings: settings, scenario)
}

pub fn with_server(frame_size: Int = 1115, quota_mib: Int = 1024, scenario: fn()) {
  with_options("--frame-size {frame_size} --apid {apid} --quota-mib {quota_mib}", scenario)
}
