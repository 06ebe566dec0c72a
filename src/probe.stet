// What std can't ask of a disk. probe.c answers the port, and is trusted: the sandbox would take
// away root's right to look into other people's folders.
import system { FsError }

// C can't be given an open file, so it finds one again by its absolute path, and follows no link.
// A call fails with :changed unless that path still leads to this device and inode number.
pub data Target { path: List<u8>, device: Int, inode: Int }

// A part of a file that may hold data.
pub data Span { start: Int, end: Int } where 0 <= start < end

pub port Probe {
  // In nanoseconds, if the disk keeps one. The file may be of any kind, and isn't opened.
  birth_time(target: Target) readonly -> Int? fails FsError

  // The first `most` spans of a regular file at or after `from`, in order. All that's between them
  // is zeros. If the disk can't tell where the holes are, one span covers the rest of the file.
  data_spans(target: Target, from: Int, most: Int) readonly -> List<Span> fails FsError
}
