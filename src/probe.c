// The C side of probe.stet. It runs as root in a tree that others fill, so it only reads, and
// follows no link.
#include "stet.h"
#include <errno.h>
#include <fcntl.h>
#include <string.h>
#include <sys/stat.h>
#include <sys/sysmacros.h>
#include <unistd.h>

static StetOutcome fail_with_errno(int error) {
  bool has_moved = error == ENOENT || error == ENOTDIR || error == ELOOP;
  return fail_with_SystemFsError(has_moved          ? SystemFsError_changed
                                 : error == EACCES ? SystemFsError_denied
                                                   : SystemFsError_other);
}

// Returns the folder that holds the target, and its name there, or else -1 with errno set. This
// takes one name at a time, since O_NOFOLLOW only covers the last, and a path may pass PATH_MAX.
static int open_parent(Target target, const char **name) {
  char *rest = stet_allocate(target.path.size + 1);
  memcpy(rest, target.path.data, target.path.size);
  *name = strtok_r(rest, "/", &rest);
  int folder = open("/", O_PATH | O_CLOEXEC);
  for (const char *next; folder >= 0 && (next = strtok_r(NULL, "/", &rest)); *name = next) {
    int below = openat(folder, *name, O_PATH | O_DIRECTORY | O_NOFOLLOW | O_CLOEXEC);
    int error = errno;
    close(folder);
    errno = error;
    folder = below;
  }
  return folder;
}

// Examines `name` in the folder `at`, or `at` itself if that's "". Returns 0 if it's the target, or
// else an errno.
static int examine(Target target, int at, const char *name, struct statx *found) {
  int flags = AT_SYMLINK_NOFOLLOW | AT_NO_AUTOMOUNT | AT_EMPTY_PATH;
  if (statx(at, name, flags, STATX_INO | STATX_BTIME, found) != 0) return errno;
  bool is_target = found->stx_ino == (uint64_t)target.inode
    && makedev(found->stx_dev_major, found->stx_dev_minor) == (uint64_t)target.device;
  return is_target ? 0 : ENOENT;
}

static StetOutcome probe_birth_time(Target target, StetOutcome ok(IntOrNone result)) {
  const char *name;
  int folder = open_parent(target, &name);
  if (folder < 0) return fail_with_errno(errno);
  struct statx found;
  int error = examine(target, folder, name, &found);
  close(folder);
  if (error) return fail_with_errno(error);

  // Some disks give 0 for a birth time that they don't have.
  uint64_t born = (uint64_t)found.stx_btime.tv_sec * 1000000000 + found.stx_btime.tv_nsec;
  return ok((IntOrNone){.is_some = (found.stx_mask & STATX_BTIME) && born != 0, .value = born});
}

// Returns the target, open to read, or else -1 with errno set. It's examined first so as not to
// open a device, and again afterward in case something took its name in between.
static int open_file(Target target) {
  const char *name;
  int folder = open_parent(target, &name), file = -1;
  if (folder < 0) return -1;
  struct statx found;
  int error = examine(target, folder, name, &found);
  if (!error) {
    file = openat(folder, name, O_RDONLY | O_NOFOLLOW | O_NONBLOCK | O_NOCTTY | O_CLOEXEC);
    error = file < 0 ? errno : examine(target, file, "", &found);
  }
  close(folder);
  if (error && file >= 0) close(file);
  errno = error;
  return error ? -1 : file;
}

static StetOutcome probe_data_spans(Target target, int64_t from, int64_t most,
                                    StetOutcome ok(SpanList result)) {
  int file = open_file(target);
  if (file < 0) return fail_with_errno(errno);
  SpanList spans = {0};
  while ((int64_t)spans.size < most && from < INT64_MAX) {
    int64_t start = lseek(file, from, SEEK_DATA);
    if (start == -1 && errno == ENXIO) break;  // The rest is a hole.

    // Whatever isn't known to be a hole is data.
    if (start < from) start = from;
    int64_t end = lseek(file, start, SEEK_HOLE);
    if (end <= start) end = INT64_MAX;
    stet_push(&spans, (Span){.start = start, .end = end});
    from = end;
  }
  close(file);
  return ok(spans);
}
