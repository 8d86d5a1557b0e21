// The C side of holes.stet.
#include <errno.h>
#include <fcntl.h>
#include <stdlib.h>
#include <string.h>
#include <sys/stat.h>
#include <unistd.h>
#include "stet.h"

// Returns 0, or the number of the error.
static int punch_open_file(int file, int64_t inode, SpanList holes) {
  struct stat found;
  if (fstat(file, &found) != 0) return errno;
  if ((int64_t)found.st_ino != inode) return ESTALE;

  for (size_t i = 0; i < holes.size; i++) {
    Span hole = holes.data[i];
    int mode = FALLOC_FL_PUNCH_HOLE | FALLOC_FL_KEEP_SIZE;
    while (fallocate(file, mode, hole.start, hole.end - hole.start) != 0) {
      if (errno != EINTR) return errno;
    }
  }

  return 0;
}

static StetOutcome holes_punch(Text folder, Bytes path, int64_t inode, SpanList holes,
                               StetOutcome ok(void)) {
  (void)folder;  // It only tells the sandbox where writes are allowed.
  char *terminated = strndup((const char *)path.data, path.size);
  if (terminated == NULL) return stet_fail("%s", strerror(errno));

  int file = open(terminated, O_WRONLY | O_NOFOLLOW | O_NONBLOCK | O_CLOEXEC);
  int error = file < 0 ? errno : punch_open_file(file, inode, holes);
  if (file >= 0 && close(file) != 0 && error == 0) error = errno;
  free(terminated);
  return error == 0 ? ok() : stet_fail("%s", strerror(error));
}
