// Finds the datasets whose names changed during the walk. A walk sees each folder at another time,
// so a job's newest file can always be where the walk isn't. What it found counts only if all of a
// dataset's folders are then seen to have had just those names at the same time.
part of scanner

// How often a dataset's folders are listed again, if their ctimes keep moving.
const most_rounds = 8

// How finely a disk gives its times. A ctime has settled once it's a tick old, since any later
// change then moves it. It may also have been rounded down, to before the change that set it.
table Precision | tick: Duration | rounding: Duration {
  fractions     | 20ms           | 0s
  whole_seconds | longest_tick   | longest_tick
}

fn precision_of(time: FileTime) -> Precision {
  if time.subsecond_nanos == 0 { :whole_seconds } else { :fractions }
}

// What's kept of one listing of a folder, to tell later whether the folder has changed.
data Snapshot {
  path: Text,
  dataset: Extent,
  // From before the listing. Every change of a name moves the ctime, and nobody can set that.
  inode: Inode,
  ctime: FileTime,
  // False if that was so recent that another change might not have moved it.
  is_settled: Bool,
  // Of the names that belong to the dataset, and their inode numbers.
  names: Digest,
}

fn Snapshot.time_to_settle(self) -> Duration? {
  if @is_settled { none } else { precision_of(@ctime).tick }
}

// A ctime that's in the future is from a wrong clock, and doesn't count.
fn Snapshot.has_ctime_after(self, start: Moment) -> Bool {
  start - precision_of(@ctime).rounding < @ctime.moment() <= Clock.now()
}

// Lists a folder, and notes what will show whether it has changed.
fn list_with_snapshot(
  folder: io.Folder,
  path: Str,
  dataset: Extent,
  has_subfolders: Bool,
) -> (Snapshot, Listing) {
  metadata = file_details.metadata_of(folder)
  (now, tick) = (Clock.now(), precision_of(metadata.changed).tick)
  is_settled = not (now - tick <= metadata.changed.moment() <= now + tick)
  listing = list(folder, path, has_subfolders)

  var names = sha256.Sha256.new()
  for entry in listing.entries {
    if dataset.is_loose and entry.metadata.kind is :folder { continue }
    names.add(entry.path[path.size..])
    names.add([0])
    names.add(u64.wrap(entry.metadata.inode).be_bytes())
  }

  (inode, ctime) = (metadata.inode, metadata.changed)
  (Snapshot { path, dataset, inode, ctime, is_settled, names: names.digest() }, listing)
}

// Adds a gap in each dataset that has changed since its snapshots, or can't be shown not to have.
fn find_changes(top: io.Folder, policy: Policy, take first: List<Snapshot>, edit found: Survey) {
  var snapshots = first, unsure = Set.of(snapshots.map(snapshot => copy snapshot.dataset))
  for round in 0..=most_rounds {
    held = Set.of(found.gaps.map(gap => gap.dataset_in(policy)))
    snapshots.retain(snapshot => unsure.has(snapshot.dataset) and not held.has(snapshot.dataset))
    if round == most_rounds { break }

    if snapshots.filter_map(snapshot => snapshot.time_to_settle()).max() is some(wait) {
      _ = tasks.sleep(wait)
    }

    unsure = Set()
    var trail = Trail {}
    for edit snapshot in snapshots {
      if not snapshot.confirm(top, edit trail, edit found) { unsure.add(snapshot.dataset) }
    }
  }

  // Other datasets that come and go keep a folder's ctime moving. The loose files beside them would
  // then never be at rest, so for that one folder it will do that all of its listings agreed.
  for snapshot in snapshots {
    if not snapshot.dataset.is_loose {
      found.gaps.push(Gap { path: snapshot.path, is_folder: true, cause: :not_at_rest })
    }
  }
}

// Returns true if the folder can't have changed since this snapshot. Otherwise it takes another,
// since a touch moves the ctime too, and adds a gap if the names differ.
fn Snapshot.confirm(edit self, top: io.Folder, edit trail: Trail, edit found: Survey) -> Bool {
  {
    trail.go_to(top, @path)
    folder = trail.end(top)
    metadata = file_details.metadata_of(folder)
    if metadata.inode != @inode { fail folder.error("", :changed) }
    if @is_settled and metadata.changed == @ctime { return true }

    (again, listing) = list_with_snapshot(folder, @path, @dataset, not @dataset.is_loose)
    found.gaps.extend(listing.gaps)
    if again.ctime != @ctime { found.ctime_moved_in.add(@path) }
    if again.names != @names { fail folder.error("", :changed) }
    self = again
  } catch e {
    found.gaps.push(Gap { path: @path, is_folder: true, cause: cause_of(e.reason) })
  }

  false
}
