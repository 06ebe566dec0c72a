// Surveys the scratch folder. Its users may change it meanwhile, or plant things in it, so all
// access is through open folders. No link is followed, and no other mount is entered.
part changes, walk

import cores
import file_details
import io
import sha256
import system { FileTime, FsError }
import tasks
import unix { FileInfo, Metadata }
import ./contents { Hasher, Zeros, block_bytes }
import ./datasets { Member }
import ./extents { Extent }
import ./history { Digest, FolderId, Inode, Permissions, Reading, Sighting, Stamp }
import ./ledger { Ledger }
import ./older_ledgers
import ./policy { Policy }
import ./probe { Probe, Span, Target }
import ./survey { Cause, Gap, Survey }

const read_buffer_bytes = 1 << 18

// std reads nothing past this offset, though a file on XFS or tmpfs may have data there.
const readable_bytes = 1 << 62

// How many of a file's spans of data are held in memory at once.
const most_spans = 1 << 16

// Longer than a tick of any disk's clock. Lustre's is a second.
const longest_tick = 2s

// A name in a folder's listing, of any kind.
data Entry { path: Text, metadata: Metadata }

type Outcome = seen(Sighting) | unreadable(Cause)

// Surveys a part of the ledger's scratch folder, which is open as `top`. A file is read unless
// `recall` has a reading for it.
pub fn scan(
  top: io.Folder,
  ledger: Ledger,
  extent: Extent,
  recall: fn(Inode, Stamp) -> Reading?,
) -> Survey {
  var found = Survey {}, to_read = List<Entry>(), queued = Set<Inode>()
  var walk = Walk { extent, policy: ledger.policy, started: Clock.now(), home: identify(top).mount }
  walk.enter(top, extent.folder, edit found)
  while walk.next_file(top, edit found) is some(file) {
    metadata = file.metadata
    found.names.push(Member { path: file.path, inode: metadata.inode })

    if recall(metadata.inode, stamp_of(metadata)) is some(reading)
        and not older_ledgers.lacks_birth_time(reading, metadata.kind) {
      found.files[metadata.inode] = sighting_of(metadata, reading)
    } else if not queued.has(metadata.inode) {
      queued.add(metadata.inode)
      to_read.push(file)
    }
  }

  find_changes(top, ledger.policy, take walk.snapshots, edit found)
  found.note_listed_folders(copy walk.ids)
  read_files(top, ledger, to_read, edit found)
  found.place_files(walk.ids, ledger.records)
  found
}

// Examines one file, as `scan` does, by its `name` in the folder that holds it. Returns none if
// that isn't the member's any more, or if the file changes while it's read.
pub fn sight_file(
  folder: io.Folder,
  name: Str,
  ledger: Ledger,
  member: Member,
  recall: fn(Stamp) -> Reading?,
) -> Sighting? {
  metadata = try file_details.metadata_in(folder, name)
  if metadata.inode != member.inode { return none }
  if recall(stamp_of(metadata)) is some(reading) { return sighting_of(metadata, reading) }

  seen = read_file(folder, name, ledger, Entry { path: member.path, metadata })
  afterward = try file_details.metadata_in(folder, name)
  if afterward.is_same_file(metadata) and stamp_of(afterward) == seen.stamp { seen } else { none }
}

// Adds these files to the survey. Each name of one that can't be read becomes a gap.
fn read_files(top: io.Folder, ledger: Ledger, files: [Entry], edit found: Survey) {
  var causes = Map<Inode, Cause>()
  for index, outcome in cores.map(files, file => try_to_read(top, ledger, file)) {
    inode = files[index].metadata.inode
    match outcome {
      :seen(sighting) => found.files[inode] = sighting
      :unreadable(cause) => causes[inode] = cause
    }
  }

  for name in found.names {
    if causes.get(name.inode) is some(cause) {
      found.gaps.push(Gap { path: name.path, is_folder: false, cause })
      found.unreadable.get_or_insert(name.inode, []).push(name.path)
    }
  }

  found.names.retain(name => not causes.has(name.inode))
}

fn try_to_read(top: io.Folder, ledger: Ledger, file: Entry) -> Outcome {
  :seen(read_file(top, file.path, ledger, file) catch e { return :unreadable(cause_of(e.reason)) })
}

// Reads a file, which is at `path` in `folder`.
fn read_file(folder: io.Folder, path: Str, ledger: Ledger, entry: Entry) -> Sighting {
  started = Clock.now()
  var metadata = entry.metadata, born: Int? = none, zeros: Zeros = :left_out
  digest = if metadata.kind is :file {
    file = folder.open(path)

    // The stamp is from before the read, so a write during it makes the next scan read again.
    metadata = file_details.metadata_of(file)
    if not metadata.is_same_file(entry.metadata) { fail file.error(:changed) }
    born = identity_of(file.handle, file.name)?.created
    zeros = older_ledgers.zeros_for(ledger.records.get(metadata.inode), born, metadata.size)
    digest_of(file, metadata.size, zeros, from => {
      Probe.data_spans(entry.target(ledger), from, most_spans) catch reason {
        fail file.error(reason)
      }
    })
  } else {
    // A link's contents are its target, and a pipe, a socket or a device has none.
    target: List<u8> = if metadata.kind is :link { read_link(folder, path, metadata) } else { [] }

    // This comes second, so that a link that's made again meanwhile is seen to be new.
    born = Probe.birth_time(entry.target(ledger)) catch reason { fail folder.error(path, reason) }
    sha256.sha256(concat(["{metadata.kind.name}\n", target]))
  }

  is_settled = started - metadata.changed.moment() > longest_tick
  sighting_of(metadata, Reading { born, digest, is_settled, predates_probe: zeros is :hashed })
}

fn Entry.target(self, ledger: Ledger) -> Target {
  path = system.raw_name_bytes("{ledger.scratch}/{@path}")
  Target { path, device: @metadata.device, inode: @metadata.inode }
}

// A link can't be opened, so it's read by name, and that name then has to be its own still.
fn read_link(folder: io.Folder, path: Str, listed: Metadata) -> List<u8> {
  folder.with_parent(path, (parent, name) => {
    target = file_details.link_target_in(parent, name) catch io.Error { reason: :invalid, .. } {
      fail parent.error(name, :changed)  // It isn't a link any more.
    }

    is_its_own = file_details.metadata_in(parent, name) is some(now) and now.is_same_file(listed)
    if is_its_own { target } else { fail parent.error(name, :changed) }
  })
}

// Stops at `size`, so that a growing file can't hold up the scan, or sooner if it has been cut.
fn digest_of(
  file: io.File,
  size: Int,
  zeros: Zeros,
  spans_from: fn(Int) -> List<Span> fails io.Error,
) -> Digest {
  var hash = Hasher(zeros), buffer = List.filled(min(size, read_buffer_bytes), u8(0)), at = 0
  while at < size {
    // A file that takes just one read isn't worth asking about.
    is_read_whole = zeros is :hashed or size <= read_buffer_bytes
    spans: List<Span> = if is_read_whole { [Span { start: 0, end: size }] } else { spans_from(at) }
    for span in spans {
      if span.start >= size { return hash.finish(size) }
      if min(span.end, size) > readable_bytes { fail file.error(:too_large) }
      at = max(at, span.start.round_down(block_bytes))
      end = min(min(span.end, size).round_up(block_bytes), size)
      while at < end {
        wanted = min(end - at, buffer.size)
        count = file.read_at(at, edit buffer[..wanted])
        hash.add(at, buffer[..count])
        at += count
        if count < wanted { return hash.finish(at) }
      }
    }

    if spans.size < most_spans { break }
  }

  hash.finish(size)
}

fn stamp_of(metadata: Metadata) -> Stamp {
  Stamp { size: metadata.size, modified: metadata.modified, status_changed: metadata.changed }
}

fn sighting_of(metadata: Metadata, reading: Reading) -> Sighting {
  Sighting {
    owner: metadata.user,
    stamp: stamp_of(metadata),
    reading,
    atime_equals_ctime: metadata.accessed == metadata.changed,
    permissions: Permissions { mode: u16(metadata.mode), group: u32(metadata.group) },
  }
}

// A bind mount has its source's device, and a Btrfs subvolume its parent's id, so both count.
data Mount { device: Int, id: Int? }

data Identity { mount: Mount, id: FolderId? }

fn identify(folder: io.Folder) -> Identity {
  metadata = file_details.metadata_of(folder)
  identity = identity_of(folder.handle, folder.name)
  Identity {
    mount: Mount { device: metadata.device, id: identity?.mount },
    id: identity?.created.map(born => FolderId { inode: metadata.inode, born }),
  }
}

fn identity_of(handle: system.OpenFile, name: Str) -> unix.FileIdentity? {
  match FileInfo.id_of(handle) {
    :ok(identity) => identity
    :unsupported => none
    :failed(reason) => fail io.Error { path: name, reason }
  }
}

fn cause_of(reason: FsError) -> Cause {
  was_replaced = reason is :missing | :changed | :link | :not_file | :not_folder | :is_folder
  if was_replaced { :moved } else { :failed(reason) }
}
