// Goes through the folders, depth first and in byte order. std's walk won't do, since it gives up
// on a folder that has changed by the time that it's back from a deep tree.
part of scanner

// How many folders are kept open, however deep a tree is.
const most_open_folders = 64

type Walk {
  extent: Extent,
  policy: Policy,
  started: Moment,
  home: Mount,
  trail: Trail = Trail {},
  // What has been listed and not yet visited. The next is last.
  pending: List<Entry> = [],
  snapshots: List<Snapshot> = [],
  // Of the folders that were listed, and have a birth time.
  ids: Map<Text, FolderId> = Map(),
}

// Returns the next name that isn't a folder's, and adds the folders and gaps on the way to `found`.
fn Walk.next_file(edit self, top: io.Folder, edit found: Survey) -> Entry? {
  loop {
    entry = try @pending.pop()
    if entry.metadata.kind is :folder {
      @enter(top, entry.path, edit found)
    } else if entry.metadata.device != @home.device {
      found.gaps.push(Gap { path: entry.path, is_folder: false, cause: :mount_point })
    } else {
      return entry
    }
  }
}

// Lists a folder, or adds a gap if it can't. It fails only for the scratch folder itself.
fn Walk.enter(edit self, top: io.Folder, path: Str, edit found: Survey) {
  {
    @trail.go_to(top, path)
    folder = @trail.end(top)
    identity = identify(folder)
    if identity.mount != @home {
      return found.gaps.push(Gap { path, is_folder: true, cause: :mount_point })
    }

    (snapshot, listed) =
      list_with_snapshot(folder, path, @policy.dataset_of_folder(path), not @extent.is_loose)
    var listing = listed
    if snapshot.has_ctime_after(@started) { found.ctime_moved_in.add(path) }
    @snapshots.push(snapshot)
    found.folders.push(path)
    found.gaps.extend(listing.gaps)
    if identity.id is some(id) { @ids[path] = id }
    while listing.entries.pop() is some(entry) { @pending.push(entry) }
  } catch e {
    if path.is_empty() { fail e }
    found.gaps.push(Gap { path, is_folder: true, cause: cause_of(e.reason) })
  }
}

// What's directly in a folder.
data Listing { entries: List<Entry> = [], gaps: List<Gap> = [] }

fn list(folder: io.Folder, path: Str, has_subfolders: Bool) -> Listing {
  var names = match FileInfo.read_folder(folder.handle) {
    :ok(names) => names
    :failed(reason) => fail folder.error("", reason)
  }

  names.sort_by(entry => entry.name[..])
  var listing = Listing {}
  for entry in names {
    if entry.kind is :folder and not has_subfolders { continue }
    name = system.decode_file_name(entry.name)
    below = if path.is_empty() { name } else { "{path}/{name}" }
    match FileInfo.stat(folder.handle.entry(entry.name), false) {
      :ok(metadata) => if has_subfolders or metadata.kind is not :folder {
        listing.entries.push(Entry { path: below, metadata })
      }
      :failed(reason) => {
        listing.gaps.push(Gap {
          path: below,
          is_folder: entry.kind is :folder,
          cause: cause_of(reason),
        })
      }
    }
  }

  listing
}

// The last few folders on the way to `path`, since opening each from the top is slow in a deep
// tree.
type Trail { path: Text = "", steps: Deque<Step> = Deque() }

// An open folder, and the size of its path.
data Step { folder: io.Folder, size: Int }

fn Trail.go_to(edit self, top: io.Folder, path: Str) {
  while @steps.last() is some(step) and not is_in_or_at(path, @path[..step.size]) {
    _ = @steps.pop_back()
  }

  @path = path
  loop {
    start = if @steps.last() is some(last) { last.size + 1 } else { 0 }
    if start >= path.size { return }
    name = path[start..].cut('/').0
    step = Step { folder: @end(top).subfolder(name), size: start + name.size }
    @steps.push_back(step)
    if @steps.size > most_open_folders { _ = @steps.pop_front() }
  }
}

fn Trail.end(self, top: io.Folder) -> read io.Folder {
  if @steps.last() is some(step) { step.folder } else { top }
}

fn is_in_or_at(path: Str, folder: Str) -> Bool {
  path.strip_prefix(folder) is some(rest) and (rest.is_empty() or rest.starts_with("/"))
}
