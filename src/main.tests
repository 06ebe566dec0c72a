// Puts main on a simulated machine. The tests that run it are in scenes/, with a file for each
// topic, and scenes/site.tests has their helpers.
import unix { FileInfo }
import server/scenarios
import ./fake_probe { FakeProbe }
import ./model { Births }
import ./probe { Probe }
import ./users { BirthTimes }

// Runs main on a disk that keeps birth times for these kinds of file.
pub fn with_disk(births: Births, scene: fn()) {
  match births {
    :nothing => scenarios.run(main_with_no_birth_times, autostart: false, scene)
    :files_and_folders => scenarios.run(main_with_some_birth_times, autostart: false, scene)
    :everything => scenarios.run(main_with_birth_times, autostart: false, scene)
  }
}

fn main_with_no_birth_times() -> u8 {
  with Probe = FakeProbe {} { main() }
}

fn main_with_some_birth_times() -> u8 {
  with FileInfo = BirthTimes {}, Probe = FakeProbe {} { main() }
}

fn main_with_birth_times() -> u8 {
  with FileInfo = BirthTimes {}, Probe = FakeProbe { has_birth_times: true } { main() }
}
