// Finds the datasets whose names changed during the walk. A walk sees each folder at another time,
// so a job's newest file can always be where the walk isn't. What it found counts only if all of a
// dataset's folders are then seen to have had just those names at the same time.
part of scanner

// How often a dataset's folders are checked, if their ctimes keep moving.
const most_checks = 8

// Longer than a tick of the kernel's clock, for a disk whose times have fractions of a second.
const fine_settling_time = 20ms

// One listing of a folder.
data Look {
  path: Text,
  dataset: Text,
  // From before the listing. Every change of a name moves the ctime, and nobody can set that.
  inode: Inode,
  changed: FileTime,
  // False if that was so recent that another change might not have moved it.
  is_settled: Bool,
  // Of the names that belong to the dataset, and their inode numbers.
  names: Digest,
}

fn has_whole_seconds(time: FileTime) -> Bool { time.subsecond_nanos == 0 }

fn settling_time_of(changed: FileTime) -> Duration {
  if has_whole_seconds(changed) { settling_time } else { fine_settling_time }
}

// A ctime in whole seconds has been rounded down, and one in the future is from a wrong clock.
fn Look.has_changed_since(self, start: Moment) -> Bool {
  earliest = if has_whole_seconds(@changed) { start - settling_time } else { start }
  earliest < @changed.moment() <= Clock.now()
}

// Lists a folder, and notes what will show whether it has changed.
fn look_in(folder: io.Folder, path: Str, dataset: Text, has_subfolders: Bool) -> (Look, Listing) {
  metadata = file_details.metadata_of(folder)
  (now, tick) = (Clock.now(), settling_time_of(metadata.changed))
  is_settled = not (now - tick <= metadata.changed.moment() <= now + tick)
  listing = list(folder, path, has_subfolders)

  var names = sha256.Sha256.new()
  skips_folders = is_loose(dataset)
  for entry in listing.entries {
    if skips_folders and entry.metadata.kind is :folder { continue }
    names.add(entry.path[path.size..])
    names.add([0])
    names.add(u64.wrap(entry.metadata.inode).be_bytes())
  }

  (inode, changed) = (metadata.inode, metadata.changed)
  (Look { path, dataset, inode, changed, is_settled, names: names.digest() }, listing)
}

// Adds a gap in each dataset that has changed since these looks, or can't be shown not to have.
fn find_changes(top: io.Folder, policy: Policy, take first: List<Look>, edit found: Survey) {
  var looks = first, unsure = Set.of(looks.map(look => copy look.dataset))
  for check in 0..=most_checks {
    held = Set.of(found.gaps.map(gap => gap.dataset_in(policy)))
    looks.retain(look => unsure.has(look.dataset) and not held.has(look.dataset))
    if check == most_checks { break }

    waits =
      looks.filter_map(look => if look.is_settled { none } else { settling_time_of(look.changed) })
    if waits.max() is some(wait) { _ = tasks.sleep(wait) }

    unsure = Set()
    var trail = Trail {}
    for edit look in looks {
      if not look.check(top, edit trail, edit found) { unsure.add(look.dataset) }
    }
  }

  // Other datasets that come and go keep a folder's ctime moving. They mustn't hold the loose files
  // beside them, so for that one folder it will do that all of its listings agreed.
  for look in looks {
    if not is_loose(look.dataset) {
      found.gaps.push(Gap { path: look.path, is_folder: true, cause: :not_at_rest })
    }
  }
}

// Returns true if the folder can't have changed since this look. Otherwise it takes another, since
// a touch moves the ctime too, and adds a gap if the names differ.
fn Look.check(edit self, top: io.Folder, edit trail: Trail, edit found: Survey) -> Bool {
  {
    trail.go_to(top, @path)
    folder = trail.end(top)
    metadata = file_details.metadata_of(folder)
    if metadata.inode != @inode { fail folder.error("", :changed) }
    if @is_settled and metadata.changed == @changed { return true }

    (again, listing) = look_in(folder, @path, @dataset, not is_loose(@dataset))
    found.gaps.extend(listing.gaps)
    if again.changed != @changed { found.stirred.add(@path) }
    if again.names != @names { fail folder.error("", :changed) }
    self = again
  } catch e {
    found.gaps.push(Gap { path: @path, is_folder: true, cause: cause_of(e.reason) })
  }

  false
}

fn is_loose(dataset: Str) -> Bool {
  not datasets.Dataset { name: dataset }.extent().has_subfolders
}
