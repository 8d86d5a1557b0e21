// The C side of sparse.stet. It runs outside any sandbox, so it only opens the file and seeks.
#include <errno.h>
#include <fcntl.h>
#include <stdbool.h>
#include <stdlib.h>
#include <string.h>
#include <sys/stat.h>
#include <unistd.h>
#include "stet.h"

// Returns 0, or the number of the error.
static int seek_hole(int file, int64_t inode, bool *has_holes) {
  struct stat found;
  if (fstat(file, &found) != 0) return errno;
  if ((int64_t)found.st_ino != inode) return ESTALE;

  // The end of a file counts as a hole. EINVAL means that this disk doesn't report any.
  off_t first = lseek(file, 0, SEEK_HOLE);
  if (first < 0 && errno != EINVAL) return errno;
  *has_holes = 0 <= first && first < found.st_size;
  return 0;
}

static StetOutcome sparse_has_holes(Bytes path, int64_t inode, StetOutcome ok(bool result)) {
  char *terminated = strndup((const char *)path.data, path.size);
  if (terminated == NULL) return stet_fail("%s", strerror(errno));

  bool has_holes = false;
  int file = open(terminated, O_RDONLY | O_NOFOLLOW | O_NONBLOCK | O_CLOEXEC);
  int error = file < 0 ? errno : seek_hole(file, inode, &has_holes);
  if (file >= 0) close(file);
  free(terminated);
  return error == 0 ? ok(has_holes) : stet_fail("%s", strerror(error));
}
