// The program's own record of a scratch folder, and each way that it changes.
import bytes { Bytes }
import ./aging
import ./audience { Audience }
import ./datasets { Dataset, Records }
import ./deadlines { Deadlines }
import ./exemptions { Exemption, Exemptions }
import ./extents { Extent }
import ./history { Inode, Reading, Sighting, Stamp }
import ./membership
import ./notices
import ./older_ledgers { LedgerV1 }
import ./policy { Policy }
import ./survey { Survey }
import ./sweeps { Sweeps }
import ./whereabouts { Whereabouts }

pub type Ledger {
  // The scratch folder's absolute path.
  pub readonly scratch: Text,
  pub readonly policy: Policy,
  // The time of the latest change to this ledger.
  pub readonly updated: Moment,
  pub readonly records: Records = Map(),
  pub readonly datasets: List<Dataset> = [],
  // By the dataset's name at the time.
  pub readonly sweeps: Map<Text, Sweeps> = Map(),
  // The deadlines that were given, and not taken back.
  given: Deadlines = Deadlines {},
  pub readonly exemptions: Exemptions = Map(),
  // The folders whose exemption has been in force, or been taken off, since the latest scan ended.
  // Warned data may have been moved into them, so the next scan withdraws the warnings there.
  pub readonly sheltered: Set<Text> = Set(),
  last_seen: Whereabouts = Map(),
}
  claim every folder, exemption in @exemptions {
    exemption.until <= @updated or @sheltered.has(folder)
  }

  // These cover any method that's added later, too.
  claim every method except [record_warnings, bind_to_lists] {
    datasets.has_no_new_warning(old @datasets, @datasets)
  }
  claim every method except [record_scan, reset_clock] {
    aging.has_same_ages(old @records, @records)
  }
  claim every method except [set_policy] { @policy == old @policy }
  claim every method except [reset_clock, take_back_deadlines] {
    @given.covers(old @given.last, old @given.longest_notice)
  }
  claim every method except [exempt, unexempt] { @exemptions == old @exemptions }
  claim every method except [record_scan] {
    every folder in old @sheltered { @sheltered.has(folder) }
  }

pub Ledger is Bytes {
  is_saved = true
  version = 2

  fn upgrade(take old: LedgerV1) -> Ledger {
    Ledger {
      scratch: old.scratch,
      policy: old.policy,
      updated: old.updated,
      records: old.records,
      datasets: old.datasets,
      sweeps: old.sweeps,
      given: Deadlines { last: old.promised, longest_notice: old.longest_notice },
      exemptions: old.exemptions,
      sheltered: old.sheltered,
      last_seen: old.last_seen,
    }
  }
}

pub fn Ledger.new(scratch: Str, policy: Policy, now: Moment) -> Ledger {
  Ledger { scratch, policy, updated: now }
}

// Returns a file's earlier reading, if its stamp shows that it needn't be read again.
pub fn Ledger.recall(self, inode: Inode, stamp: Stamp) -> Reading? {
  (try @records.get(inode)).latest.reading_for(stamp)
}

// Whether this is a recorded file, with the same contents and owner.
pub fn Ledger.is_as_recorded(self, inode: Inode, seen: Sighting) -> Bool {
  claim result == aging.is_as_before(@records, inode, seen)

  @records.get(inode) is some(record)
    and record.is_unchanged(seen)
    and record.latest.owner == seen.owner
}

// Takes in a survey. `now` is when it ended, so that nothing is dated before it was seen.
pub fn Ledger.record_scan(edit self, survey: Survey, now: Moment) {
  claim aging.are_updated(
    old @records,
    survey,
    (old self).hidden_from(survey),
    @policy,
    now,
    @records,
  )
  claim survey.is_grouped_as(@policy, @datasets)
  claim @updated == now

  // A warning stays only on a file with the same contents and owner, in a dataset that's listed.
  claim every dataset in @datasets {
    every member in dataset.members {
      if member.warned is not none {
        @is_listed(dataset)
          and survey.files.get(member.inode) is some(seen)
          and aging.is_as_before(old @records, member.inode, seen)
      }
    }
  }

  // Nor does one stay under a folder that has been exempt at any time since the scan before.
  claim @has_no_warning_under(old @sheltered) and @has_no_warning_under(@sheltered)

  claim every folder: Text {
    @sheltered.has(folder) == (@exemptions.get(folder) is some(exemption) and now < exemption.until)
  }

  // The other files do keep theirs, at rest or not, and a new hard link gets none.
  claim every dataset in @datasets {
    every member in dataset.members {
      if dataset.has_expired(@records, @policy, now)
          and not exemptions.is_covered(dataset, @sheltered)
          and not exemptions.is_covered(dataset, old @sheltered)
          and survey.files.get(member.inode) is some(seen)
          and aging.is_as_before(old @records, member.inode, seen) {
        notices.is_carried(old @datasets, @datasets, dataset.extent, member.inode, member.warned)
      }
    }
  }

  hidden = @hidden_from(survey)
  var found = survey.datasets(@policy)
  notices.carry_over(@datasets, edit found, inode => {
    survey.files.get(inode) is some(seen) and @is_as_recorded(inode, seen)
  })

  sweeps.note(edit @sweeps, @datasets, @records, found, survey.files, now)
  @sweeps.retain((_, swept) => now - swept.last < @policy.keep)

  aging.update_records(edit @records, survey, hidden, @policy, now)
  whereabouts.update(edit @last_seen, @datasets, survey, @records)
  spec carried = found
  membership.withdraw_unless_expired(edit found, @records, @policy, now)
  in_force = exemptions.folders_in_force(@exemptions, now)
  exemptions.withdraw_warnings(edit found, @sheltered.union(in_force))
  prove every index, dataset in found {
    if dataset.has_expired(@records, @policy, now)
        and not exemptions.is_covered(dataset, @sheltered)
        and not exemptions.is_covered(dataset, in_force) {
      dataset == carried[index]
    }
  }

  @sheltered = in_force
  @datasets = found
  @updated = now
}

fn Ledger.hidden_from(self, survey: Survey) -> Set<Inode> {
  whereabouts.may_be_hidden(@last_seen, @records, survey, @policy)
}

pub spec fn Ledger.has_no_warning_under(self, folders: Set<Text>) -> Bool {
  every dataset in @datasets {
    if exemptions.is_covered(dataset, folders) { dataset.is_unwarned() }
  }
}

// The datasets that the warning lists name: those that had expired at the latest scan, and haven't
// been exempt since. One that wasn't at rest has to have a notice running.
pub fn Ledger.is_listed(self, dataset: Dataset) -> Bool {
  claim if result {
    every member in dataset.members { not exemptions.is_exempt(member.path, @exemptions, @updated) }
  }

  dataset.has_expired(@records, @policy, @updated)
    and not exemptions.is_covered(dataset, @sheltered)
    and (dataset.is_at_rest() or dataset.members.any(member => member.warned is not none))
}

// Whether a `warn` for this audience puts the dataset on a list. It changes no date in any other,
// since nobody would be told of the change.
fn Ledger.is_listed_for(self, dataset: Dataset, audience: Audience) -> Bool {
  @is_listed(dataset) and audience.is_told_of_any(dataset, @records)
}

// When a notice that's given at `now` starts to count.
pub fn Ledger.notice_start(self, now: Moment) -> Moment {
  claim result >= now and result + @policy.notice >= @given.last

  max(now, @given.last - @policy.notice)
}

// The deadline that the audience's lists give for a dataset. A new notice begins once its list is
// written, so it ends a little later than this says.
pub fn Ledger.listed_deadline(self, dataset: Dataset, audience: Audience) -> Moment {
  // It's no sooner than a deadline that anyone has in the dataset. If it's for a new notice, it's
  // no sooner than any that was given.
  claim every member in dataset.members {
    if member.warned is some(warned) {
      result >= warned + @policy.notice
    } else if dataset.is_at_rest() and audience.owns(member, @records) {
      result >= @given.last
    }
  }

  // A sweep moves no date.
  claim if not dataset.is_at_rest() and not dataset.is_unwarned() {
    any member in dataset.members {
      member.warned is some(warned) and result == warned + @policy.notice
    }
  }

  start = @notice_start(@updated)
  (dataset.last_warning(audience, @records, start) else start) + @policy.notice
}

// Whether the dates on the audience's lists would hold, even if nothing more were saved: no notice
// that's running in their datasets ends sooner, and no new one can.
pub spec fn Ledger.is_bound_by_lists(self, audience: Audience) -> Bool {
  every dataset in @datasets {
    if @is_listed(dataset) and audience.is_told_of_any(dataset, @records) {
      @given.covers(@listed_deadline(dataset, audience), @policy.notice)
        and every member in dataset.members {
          if member.warned is some(warned) {
            warned + @policy.notice >= @listed_deadline(dataset, audience)
          }
        }
    }
  }
}

// Makes the dates that the audience's lists are about to give hold, even if the `warn` then fails.
// It starts no notice, which `record_warnings` does once the lists are written.
pub fn Ledger.bind_to_lists(edit self, audience: Audience) {
  claim @is_bound_by_lists(audience)
  claim @datasets.size == (old @datasets).size and @updated == old @updated
  claim every index, before in old @datasets {
    if (old self).is_listed(before) and audience.is_told_of_any(before, @records) {
      @datasets[index].is_put_off(before)
    } else {
      @datasets[index] == before
    }
  }

  claim every index, before in old @datasets {
    before.is_at_rest() or @datasets[index].has_no_new_date(before)
  }

  older_ledgers.catch_up_on_deadlines(edit @given, @datasets, @policy.notice)
  start = @notice_start(@updated)
  for at in 0..@datasets.size {
    invariant @notice_start(@updated) == start
    invariant @given.covers_running_notices(old @datasets, @policy.notice)
    invariant every index in at..@datasets.size { @datasets[index] == (old @datasets)[index] }
    invariant every index in 0..at {
      done = @datasets[index]
      if @is_listed_for(done, audience) {
        done.has_one_date(audience, @records, start)
          and @given.covers(
            (done.last_warning(audience, @records, start) else start) + @policy.notice,
            @policy.notice,
          )
      }
    }

    if not @is_listed_for(@datasets[at], audience) { continue }
    since = @datasets[at].put_off(audience, @records, start)
    @given.add(since else start, @policy.notice)
  }
}

// Starts the audience's notice periods. `now` is a time when their lists were already on the disk.
pub fn Ledger.record_warnings(edit self, now: Moment, audience: Audience = :everyone) {
  proved require now >= @updated
  claim datasets.are_alike(@datasets, old @datasets) and @updated == now

  // Just the audience's files in the listed datasets are warned of. No notice there starts in the
  // past, or ends before the date on their lists.
  claim every index, before in old @datasets {
    if (old self).is_listed(before) and audience.is_told_of_any(before, @records) {
      every at, member in @datasets[index].members {
        if (before.is_at_rest() and audience.owns(member, @records))
            or before.members[at].warned is not none {
          member.warned is some(warned)
            and warned >= (before.members[at].warned else now)
            and warned + @policy.notice >= (old self).listed_deadline(before, audience)
        } else {
          member.warned is none
        }
      }
    } else {
      @datasets[index] == before
    }
  }

  // Whoever is warned, nobody's notice is withdrawn or ends sooner, and no other owner's begins.
  claim every index, before in old @datasets {
    every at, member in @datasets[index].members {
      if before.members[at].warned is some(earlier) {
        member.warned is some(warned) and warned >= earlier
      } else if audience is :owner(only) and member.warned is not none {
        @records.get(member.inode)?.latest.owner == only
      }
    }
  }

  // While a dataset isn't at rest, nobody is warned anew or given a new date.
  claim every index, before in old @datasets {
    before.is_at_rest() or @datasets[index].has_no_new_date(before)
  }

  // No notice starts on a dataset until every exemption of its files is over.
  claim every index, before in old @datasets {
    if any member in before.members { exemptions.is_exempt(member.path, @exemptions, now) } {
      @datasets[index] == before
    }
  }

  // No new notice ends before a deadline that was given earlier, and its own is remembered.
  claim every index, before in old @datasets {
    every at, member in @datasets[index].members {
      if before.members[at].warned is none and member.warned is some(warned) {
        warned + @policy.notice >= old @given.last
      }
    }
  }

  claim @given.covers_running_notices(@datasets, @policy.notice)

  start = @notice_start(now)
  for at in 0..@datasets.size {
    if @is_listed_for(@datasets[at], audience) { @datasets[at].warn(audience, @records, start) }
  }

  @given.add_running_notices(@datasets, @policy.notice)
  @updated = now
}

// The files whose notice has ended in some dataset. Only they can be due at `now`.
pub fn Ledger.files_past_notice(self, now: Moment) -> Set<Inode> {
  claim every dataset in @datasets {
    every member in dataset.members {
      if member.warned is some(warned) and now - warned >= @policy.notice {
        result.has(member.inode)
      }
    }
  }

  var files = Set<Inode>()
  for dataset in @datasets {
    for member in dataset.members {
      if member.warned is some(warned) and now - warned >= @policy.notice {
        files.add(member.inode)
      }
    }
  }

  files
}

// Takes in the files that were removed from each dataset. They count as missing at once, so that
// nothing that gets their inode numbers is taken for them. They aren't forgotten yet, since a
// failing disk may bring them back.
pub fn Ledger.record_removals(edit self, removed: Map<Extent, Set<Inode>>, now: Moment) {
  // The datasets lose just the names of those files, and are as certain as they were.
  claim every dataset in @datasets {
    any before in old @datasets { membership.is_rest_of(before, removed, dataset) }
  }

  claim every before in old @datasets {
    every member in before.members {
      membership.was_removed(before, removed, member)
        or any dataset in @datasets { membership.is_rest_of(before, removed, dataset) }
    }
  }

  // A file that has lost its last name is missing, and its folder doesn't vouch for it. The record
  // of one that still has a name is as it was.
  claim every before in old @datasets {
    every member in before.members {
      if membership.was_removed(before, removed, member)
          and not membership.has_a_name(@datasets, member.inode)
          and @records.get(member.inode) is some(record) {
        record.missing_since is not none and record.latest.folder is none
      }
    }
  }

  claim every inode, record in old @records {
    if membership.has_a_name(@datasets, inode) { @records.get(inode) == record }
  }

  whereabouts.note_removals(edit @last_seen, @datasets, removed)
  gone = membership.drop_names(edit @datasets, removed)
  aging.mark_as_gone(edit @records, gone, now)
  @datasets.retain(dataset => not dataset.members.is_empty() or dataset.is_held())
}

// The warnings were given on the old terms, so they're withdrawn. The next scan regroups the files.
pub fn Ledger.set_policy(edit self, policy: Policy) {
  claim @policy == policy and datasets.are_alike(@datasets, old @datasets)
  claim identical(@records, old @records)
  claim if policy == old @policy {
    identical(self, old self)
  } else {
    @given.covers_running_notices(old @datasets, old @policy.notice)
      and every dataset in @datasets { dataset.is_unwarned() }
  }

  if policy == @policy { return }

  older_ledgers.catch_up_on_deadlines(edit @given, @datasets, @policy.notice)
  for edit dataset in @datasets { dataset.withdraw_warning() }
  @policy = policy
}

// Recovers from a notice that was too long. The next one runs in full, from the next warning.
pub fn Ledger.take_back_deadlines(edit self) {
  claim identical(@records, old @records) and datasets.are_alike(@datasets, old @datasets)
  claim every dataset in @datasets { dataset.is_unwarned() }

  // The ledger knows no more of deadlines than a new one does.
  claim @given.last == Moment.epoch() and @given.longest_notice == 0s

  for edit dataset in @datasets { dataset.withdraw_warning() }
  @given = Deadlines {}
}

// Grants an exemption, in place of any that the folder had.
pub fn Ledger.exempt(edit self, folder: Text, exemption: Exemption) {
  claim @exemptions.get(folder) == exemption and @sheltered.has(folder)
  claim every other: Text {
    other == folder or @exemptions.get(other) == (old @exemptions).get(other)
  }

  // Just the datasets that it covers lose their warnings, and no deadline is forgotten.
  claim datasets.are_alike(@datasets, old @datasets)
    and @given.covers_running_notices(old @datasets, @policy.notice)
  claim every index, dataset in @datasets {
    if any member in dataset.members { exemptions.is_below(member.path, folder) } {
      dataset.is_unwarned()
    } else {
      dataset == (old @datasets)[index]
    }
  }

  older_ledgers.catch_up_on_deadlines(edit @given, @datasets, @policy.notice)
  exemptions.withdraw_warnings(edit @datasets, Set.of([folder]))
  @sheltered.add(folder)
  @exemptions[folder] = exemption
}

// Takes a folder's exemption off the list. Returns false if it has none.
pub fn Ledger.unexempt(edit self, folder: Text) -> Bool {
  claim result == (old @exemptions).has(folder) and not @exemptions.has(folder)
  claim if result { @sheltered.has(folder) }
  claim every other: Text {
    other == folder or @exemptions.get(other) == (old @exemptions).get(other)
  }

  if @exemptions.swap_remove(folder) is none { return false }
  @sheltered.add(folder)
  true
}

// Recovers from runs whose clock was ahead. Nobody knows how long their warnings have stood.
pub fn Ledger.reset_clock(edit self, now: Moment) {
  claim if now >= old @updated {
    identical(self, old self)
  } else {
    @updated == now and every dataset in @datasets { dataset.is_unwarned() }
  }

  // Only future dates move, and only as far as the present.
  claim datasets.are_alike(@datasets, old @datasets)
  claim every inode, _ in @records { (old @records).has(inode) }
  claim if now < old @updated {
    every inode, record in old @records {
      @records.get(inode) is some(next) and history.is_capped(record, now, next)
    }
  }

  // A deadline that a good clock could have given stands. No other holds things up for longer.
  claim @given.longest_notice == old @given.longest_notice
  claim if old @given.last <= now + @given.longest_notice {
    @given.last == old @given.last
  } else if now < old @updated {
    now + @given.longest_notice
      <= @given.last
      <= now + max(@given.longest_notice, old @given.last - old @updated)
  }

  if now >= @updated { return }
  for _, edit record in @records { record = record.no_later_than(now) }
  for edit dataset in @datasets { dataset.withdraw_warning() }
  @sweeps.retain((_, swept) => swept.last <= now)
  @sheltered.add_all(exemptions.folders_in_force(@exemptions, now))

  // The last deadline may be from a good clock, and then stands. But none of those is further off
  // than a whole notice.
  @given.last = min(@given.last, now + older_ledgers.longest_notice(@given, @updated))
  @updated = now
}
