// Carries warnings over from one scan's datasets to the next scan's.
//
// A file keeps its warning while it stays in its dataset, and takes it along if it moves to
// another. A new hard link in another dataset isn't a move, and has no warning.
import ./datasets { Dataset }
import ./extents { Extent }
import ./history { Inode }

// A file's presence in a dataset, under any name.
data Place { inode: Inode, dataset: Extent }

// When each was warned of.
type Places = Map<Place, Moment?>

// Gives the members of `after` the warnings that they had in `before`. `is_as_warned` says whether
// a file is still what its owner was warned of.
pub fn carry_over(before: [Dataset], edit after: [Dataset], is_as_warned: fn(Inode) -> Bool) {
  claim datasets.are_alike(after, old after)
  claim every dataset in after {
    every member in dataset.members {
      if is_as_warned(member.inode) {
        is_carried(before, old after, dataset.extent, member.inode, member.warned)
      } else {
        member.warned is none
      }
    }
  }

  var warned_files = Set<Inode>()
  for dataset in before {
    for member in dataset.members {
      if member.warned is not none and is_as_warned(member.inode) { warned_files.add(member.inode) }
    }
  }

  prove every inode in warned_files { is_as_warned(inode) }
  prove every dataset in before {
    every member in dataset.members {
      member.warned is none or not is_as_warned(member.inode) or warned_files.has(member.inode)
    }
  }

  old_places = places_of(warned_files, before)
  left = warnings_left_behind(old_places, places_of(warned_files, after))
  warnings = Warnings { files: warned_files, old_places, left }
  for edit dataset in after { warnings.give_to(edit dataset) }
}

// The files that had a warning, where they were, and what those that moved have left behind.
data Warnings { files: Set<Inode>, old_places: Places, left: Map<Inode, Moment?> }

fn Warnings.at(self, inode: Inode, dataset: Extent) -> Moment? {
  if not @files.has(inode) { return none }
  match @old_places.get(Place { inode, dataset }) {
    some(warned) => warned
    none => @left.get(inode) else none
  }
}

fn Warnings.give_to(self, edit dataset: Dataset) {
  claim dataset.is_like(old dataset) and @are_given_to(dataset)

  for edit member in dataset.members { member.warned = @at(member.inode, dataset.extent) }
}

spec fn Warnings.are_given_to(self, dataset: Dataset) -> Bool {
  every member in dataset.members { member.warned == @at(member.inode, dataset.extent) }
}

// A file that stays in a dataset has just the warning that it had there. One that joins a dataset
// has none, or the one that it had in a dataset that it has left.
pub spec fn is_carried(
  before: [Dataset],
  after: [Dataset],
  extent: Extent,
  inode: Inode,
  warned: Moment?,
) -> Bool {
  if is_in(before, extent, inode) {
    any source in before { source.extent == extent and source.has(inode, warned) }
  } else {
    warned is none or any source in before {
      source.has(inode, warned) and not is_in(after, source.extent, inode)
    }
  }
}

spec fn is_in(all: [Dataset], extent: Extent, inode: Inode) -> Bool {
  any dataset in all {
    dataset.extent == extent and any member in dataset.members { member.inode == inode }
  }
}

fn places_of(files: Set<Inode>, all: [Dataset]) -> Places {
  claim every place, warned in result {
    any dataset in all {
      dataset.extent == place.dataset and dataset.has(place.inode, warned)
    }
  }

  claim every place, _ in result { files.has(place.inode) }
  claim every dataset in all {
    every member in dataset.members {
      if files.has(member.inode) {
        result.has(Place { inode: member.inode, dataset: dataset.extent })
      }
    }
  }

  var places: Places = Map()
  for dataset in all {
    for member in dataset.members {
      if files.has(member.inode) {
        places[Place { inode: member.inode, dataset: dataset.extent }] = member.warned
      }
    }
  }

  places
}

// Returns the warning of each file that has left a dataset. If it has left several, the latest
// counts, and only if all of them had one. If it has joined more than it has left, one of its new
// names is a new link. Nothing shows which, so none of them gets the warning.
fn warnings_left_behind(before: Places, after: Places) -> Map<Inode, Moment?> {
  claim every inode, latest in result {
    latest is none or any place, warned in before {
      place.inode == inode and warned == latest and not after.has(place)
    }
  }

  var left = Map<Inode, Moment?>(), moves = Map<Inode, Int>()
  for place, warned in before {
    if after.has(place) { continue }
    moves.increment(place.inode)
    edit latest = left.get_or_insert(place.inode, warned)
    latest = if latest is some(one) and warned is some(other) { max(one, other) } else { none }
  }

  for place, _ in after {
    if before.has(place) { continue }
    edit unmatched = moves.get(place.inode) else continue
    if unmatched > 0 { unmatched -= 1 } else { left[place.inode] = none }
  }

  left
}
