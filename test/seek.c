// Tests sparse.c on a real file, with an lseek that can be made to fail. glue.sh runs it.
#include <assert.h>
#include <errno.h>
#include <fcntl.h>
#include <stdbool.h>
#include <stdint.h>
#include <string.h>
#include <sys/stat.h>
#include <unistd.h>

// Stand-ins for stet.h. An outcome is the failure's message, "holes" or "none".
typedef struct { const uint8_t *data; size_t size; } Bytes;
typedef const char *StetOutcome;
#define stet_fail(format, message) (message)
static StetOutcome ok(bool result) { return result ? "holes" : "none"; }

// If this isn't 0, every call fails with it.
static int planned_error;

static off_t failing_lseek(int file, off_t offset, int whence) {
  // No sandbox or claim keeps sparse.c from changing a source, so it may only open one to read.
  // A read-only file wouldn't show that, since root can open it for writing.
  assert((fcntl(file, F_GETFL) & O_ACCMODE) == O_RDONLY);

  if (planned_error == 0) return lseek(file, offset, whence);
  errno = planned_error;
  return -1;
}

#define lseek failing_lseek
#include "sparse.c"

static bool gives(const char *expected, const char *path, int64_t inode) {
  Bytes bytes = {(const uint8_t *)path, strlen(path)};
  return strcmp(sparse_has_holes(bytes, inode, ok), expected) == 0;
}

int main(void) {
  struct stat found;
  int file = creat("source", 0600);
  assert(ftruncate(file, 1 << 20) == 0 && fstat(file, &found) == 0 && close(file) == 0);
  assert(symlink("source", "source-link") == 0);

  assert(gives("holes", "source", found.st_ino));
  assert(gives(strerror(ESTALE), "source", found.st_ino + 1));
  assert(gives(strerror(ELOOP), "source-link", found.st_ino));
  assert(gives(strerror(ENOENT), "missing", found.st_ino));

  planned_error = EIO;
  assert(gives(strerror(EIO), "source", found.st_ino));
  planned_error = EINVAL;
  assert(gives("none", "source", found.st_ino));
}
