// Carries warnings over from one scan's datasets to the next scan's.
//
// A file keeps its warning while it stays in its dataset, and takes it along if it moves to
// another. A new hard link in another dataset isn't a move, and has no warning.
import ./datasets { Dataset }
import ./history { Inode }

// A file's presence in a dataset, under any name.
data Place { inode: Inode, dataset: Text }

// When each was warned of.
type Places = Map<Place, Moment?>

// Gives the members of `after` the warnings that they had in `before`. `is_as_warned` says whether
// a file is still what its owner was warned of.
pub fn carry_over(before: [Dataset], edit after: [Dataset], is_as_warned: fn(Inode) -> Bool) {
  var warned_files = Set<Inode>()
  for dataset in before {
    for member in dataset.members {
      if member.warned is not none and is_as_warned(member.inode) { warned_files.add(member.inode) }
    }
  }

  old_places = places_of(warned_files, before)
  left = warnings_left_behind(old_places, places_of(warned_files, after))
  for edit dataset in after {
    for edit member in dataset.members {
      if not warned_files.has(member.inode) { continue }
      member.warned = match old_places.get(Place { inode: member.inode, dataset: dataset.name }) {
        some(warned) => warned
        none => left.get(member.inode) else none
      }
    }
  }
}

fn places_of(files: Set<Inode>, all: [Dataset]) -> Places {
  var places: Places = Map()
  for dataset in all {
    for member in dataset.members {
      if files.has(member.inode) {
        places[Place { inode: member.inode, dataset: dataset.name }] = member.warned
      }
    }
  }

  places
}

// Returns the warning of each file that has left a dataset. If it has left several, the latest
// counts, and only if all of them had one. If it has joined more than it has left, one of its new
// names is a new link. Nothing shows which, so none of them gets the warning.
fn warnings_left_behind(before: Places, after: Places) -> Map<Inode, Moment?> {
  var left = Map<Inode, Moment?>(), moves = Map<Inode, Int>()
  for place, warned in before {
    if after.has(place) { continue }
    moves.increment(place.inode)
    edit latest = left.get_or_insert(place.inode, warned)
    latest = if latest is some(one) and warned is some(other) { max(one, other) } else { none }
  }

  for place, _ in after {
    if before.has(place) { continue }
    edit unmatched = moves.get(place.inode) else continue
    if unmatched > 0 { unmatched -= 1 } else { left[place.inode] = none }
  }

  left
}
