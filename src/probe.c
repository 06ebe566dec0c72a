// The C side of probe.stet. It runs as root in a tree that others fill, so it only reads, and
// follows no link.
#include "stet.h"
#include <errno.h>
#include <fcntl.h>
#include <string.h>
#include <sys/stat.h>
#include <sys/sysmacros.h>
#include <unistd.h>

static StetOutcome fail_with_errno(int error) {
  bool has_moved = error == ENOENT || error == ENOTDIR || error == ELOOP;
  return fail_with_SystemFsError(has_moved          ? SystemFsError_changed
                                 : error == EACCES ? SystemFsError_denied
                                                   : SystemFsError_other);
}

// Returns the folder that holds the target, and its name there, or else -1 with errno set. This
// takes one name at a time, since O_NOFOLLOW only covers the last, and a path may pass PATH_MAX.
static int open_parent(Target target, const char **name) {
  char *rest = stet_allocate(target.path.size + 1);
  memcpy(rest, target.path.data, target.path.size);
  *name = strtok_r(rest, "/", &rest);
  int folder = open("/", O_PATH | O_CLOEXEC);
  for (const char *next; folder >= 0 && (next = strtok_r(NULL, "/", &rest)); *name = next) {
    int below = openat(folder, *name, O_PATH | O_DIRECTORY | O_NOFOLLOW | O_CLOEXEC);
    int error = errno;
    close(folder);
    errno = error;
    folder = below;
  }
  return folder;
}

// Examines `name` in the folder `at`. Returns 0 if that's the target, or else an errno.
static int examine(Target target, int at, const char *name, struct statx *found) {
  int flags = AT_SYMLINK_NOFOLLOW | AT_NO_AUTOMOUNT;
  if (statx(at, name, flags, STATX_INO | STATX_BTIME, found) != 0) return errno;
  bool is_target = found->stx_ino == (uint64_t)target.inode
    && makedev(found->stx_dev_major, found->stx_dev_minor) == (uint64_t)target.device;
  return is_target ? 0 : ENOENT;
}

static StetOutcome probe_birth_time(Target target, StetOutcome ok(IntOrNone result)) {
  const char *name;
  int folder = open_parent(target, &name);
  if (folder < 0) return fail_with_errno(errno);
  struct statx found;
  int error = examine(target, folder, name, &found);
  close(folder);
  if (error) return fail_with_errno(error);

  // Some disks give 0 for a birth time that they don't have.
  uint64_t born = (uint64_t)found.stx_btime.tv_sec * 1000000000 + found.stx_btime.tv_nsec;
  return ok((IntOrNone){.is_some = (found.stx_mask & STATX_BTIME) && born != 0, .value = born});
}
