// Answers the probe from the simulated disk, which the real one can't see.
import system { FsError }
import unix { FileInfo, Metadata }
import ./probe { Probe, Span, Target }

// As in users.tests, a file's group stands in for its birth time.
pub data FakeProbe { has_birth_times: Bool = false }

pub FakeProbe is Probe {
  fn birth_time(self, target: Target) -> Int? fails FsError {
    metadata = examine(target)
    if @has_birth_times { metadata.group } else { none }
  }

  // The simulated disk can't tell where the holes are.
  fn data_spans(self, target: Target, from: Int, _most: Int) -> List<Span> fails FsError {
    _ = examine(target)
    [Span { start: from, end: Int.max_value() }]
  }
}

fn examine(target: Target) -> Metadata {
  path = system.any_path(system.decode_file_name(target.path))
  match FileInfo.stat(:path(path), false) {
    :ok(metadata) if (metadata.device, metadata.inode) == (target.device, target.inode) => metadata
    :ok(_) | :failed(:missing | :not_folder) => fail FsError.changed
    :failed(reason) => fail reason
  }
}
