// Values that the tests of several modules share.
import system { FileTime }
import ./datasets { Member }
import ./history { FolderId, Reading, Sighting, Stamp }
import ./policy { Policy }
import ./survey { Survey }

pub fn day(number: Int) -> Moment { Moment.from_seconds(1_800_000_000) + 24h * number }

// A sighting of a file whose times were all set on the day `stamped`.
pub fn sighting(contents: u8 = 0, stamped: Int = 0, born: Int? = 1, owner: Int = 1000) -> Sighting {
  time = FileTime.of(day(stamped))
  Sighting {
    owner,
    stamp: Stamp { size: 100, modified: time, status_changed: time },
    reading: Reading { born, digest: [contents; 32], is_settled: true, predates_probe: false },
  }
}

// A sighting of a link in the folder that was born at `folder_born`.
pub fn link_sighting(stamped: Int = 0, folder_born: Int = 1) -> Sighting {
  Sighting {
    ..sighting(stamped: stamped, born: none),
    folder: FolderId { inode: 9, born: folder_born },
  }
}

pub const sample_policy = Policy { keep: 24h * 60, notice: 24h * 14, depth: 2 }

// A survey that found each of these paths, with its inode number.
pub fn survey_of(found: [(Str, Int, Sighting)]) -> Survey {
  var survey = Survey {}
  for (path, inode, seen) in found {
    survey.names.push(Member { path, inode })
    survey.files[inode] = seen
  }

  survey
}
