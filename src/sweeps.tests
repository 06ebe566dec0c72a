import file_details
import io
import system { FakeDisk, FileTime }
import tasks
import unix { FileControl, FileInfo, Metadata }
import ./extents
import ./fake_probe { FakeProbe }
import ./ledger { Ledger }
import ./probe { Probe }
import ./samples { day, sample_policy, sighting }
import ./scanner

with Fs, Disk, FileInfo, FileControl = FakeDisk.new()
with Probe = FakeProbe {}

// The worst case for the report: each file has been read in the same tick as its last change.
data ReadAtOnce {}

ReadAtOnce is FileInfo {
  fn stat(self, at: system.At, follow: Bool) -> FileInfo.stat {
    match FileInfo.stat(at, follow) {
      :ok(metadata) => :ok(Metadata { ..metadata, accessed: metadata.changed })
      :failed(reason) => :failed(reason)
    }
  }

  fn stat_of(self, file: system.OpenFile) -> FileInfo.stat_of {
    match FileInfo.stat_of(file) {
      :ok(metadata) => :ok(Metadata { ..metadata, accessed: metadata.changed })
      :failed(reason) => :failed(reason)
    }
  }

  forward id_of,
    open_parent,
    read_folder,
    read_names,
    read_link_in,
    disk_space,
    get_attribute,
    read_attributes,
    check_access,
    has_writer_in,
    real_path_of,
    take_cause,
    forget_causes,
    are_new_files_private
}

type Work =
  | nothing
  | rename
  | move_dataset
  | change_mode
  | give_away
  | change_group
  | link_or_unlink

type Touch = nothing | access_time | modified_time

fn do_work(top: io.Folder, edit path: Text, work: Work, today: Int) {
  before = copy path
  match work {
    :nothing => {}
    :rename => path.add("+")
    :move_dataset => path = "p/run{today}/x"
    :change_mode => file_details.set_metadata(top, path, mode: 0o700 + today)
    :give_away => file_details.set_metadata(top, path, user: today)
    :change_group => file_details.set_metadata(top, path, group: today)
    :link_or_unlink => if top.exists("p/link") {
      top.remove("p/link")
    } else {
      file_details.make_hard_link_in(top, path, "p/link")
    }
  }

  if path != before {
    top.make_folders(path.cut_last('/').0)
    top.rename(before, path)
  }
}

test "no ordinary work is a sweep, and it hides only a touch of the access time" (
  days: List<(Work, Touch)>,
) {
  var path = "p/a/x", ledger = Ledger("/here/scratch", sample_policy, day(0))
  Fs.write_file("scratch/{path}", "input")
  top = io.Folder.open_to_edit("scratch")
  for today, (work, touch) in [(Work.nothing, Touch.nothing)] + days.first_items(20) {
    _ = tasks.sleep(24h)
    do_work(top, edit path, work, today)
    time = FileTime.of(day(today))
    match touch {
      :nothing => {}
      :access_time => file_details.set_metadata(top, path, accessed: time)
      :modified_time => file_details.set_metadata(top, path, modified: time)
    }

    found = with FileInfo = ReadAtOnce {} {
      scanner.scan(top, ledger, extents.everything, (_, _) => none)
    }

    ledger.record_scan(found, day(today))
    is_reported = ledger.sweeps.any((_, swept) => swept.last == day(today))
    expect is_reported == (touch is :modified_time or (touch is :access_time and work is :nothing))
  }
}

test "touch -a is still reported after a scan with layout 5, which recorded no modes" {
  before = sighting()
  after = Sighting {
    ..before,
    stamp: history.Stamp { ..before.stamp, status_changed: FileTime.of(day(1)) },
    atime_equals_ctime: true,
    permissions: history.Permissions { mode: 0o600, group: 0 },
  }

  expect before.permissions is none and was_touched(before, after, is_renamed: false)
}
