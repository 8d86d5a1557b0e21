// Tests holes.c on a real file, with a fallocate that can be made to fail. glue.sh runs it.
#include <assert.h>
#include <errno.h>
#include <fcntl.h>
#include <stdbool.h>
#include <stdint.h>
#include <string.h>
#include <sys/stat.h>
#include <unistd.h>

// Stand-ins for stet.h. An outcome is the failure's message, or "ok".
typedef struct { const char *data; } Text;
typedef struct { const uint8_t *data; size_t size; } Bytes;
typedef struct { int64_t start, end; } Span;
typedef struct { const Span *data; size_t size; } SpanList;
typedef const char *StetOutcome;
#define stet_fail(format, message) (message)
static StetOutcome ok(void) { return "ok"; }

// If `planned_error` isn't 0, one call fails with it, after `calls_before_error` have passed.
static int planned_error, calls_before_error;

static int failing_fallocate(int file, int mode, off_t start, off_t size) {
  if (planned_error == 0 || calls_before_error-- > 0) return fallocate(file, mode, start, size);
  errno = planned_error;
  planned_error = 0;
  return -1;
}

#define fallocate failing_fallocate
#include "holes.c"

// Fills the file named copy, and returns its inode.
static int64_t fill_copy(void) {
  struct stat found;
  int file = creat("copy", 0600);
  assert(write(file, "abcdefgh", 8) == 8 && fstat(file, &found) == 0 && close(file) == 0);
  return found.st_ino;
}

// Whether the copy has these contents, with a dot for each zero.
static bool copy_is(const char *expected) {
  char contents[16] = {0};
  int file = open("copy", O_RDONLY);
  ssize_t size = read(file, contents, sizeof contents - 1);
  close(file);
  for (ssize_t i = 0; i < size; i++) {
    if (contents[i] == 0) contents[i] = '.';
  }

  return strcmp(contents, expected) == 0;
}

// Whether punching two holes ends with this error, or succeeds if it's 0.
static bool punch_gives(int error, const char *path, int64_t inode) {
  SpanList holes = {(Span[]){{1, 3}, {5, 6}}, 2};
  Bytes bytes = {(const uint8_t *)path, strlen(path)};
  StetOutcome outcome = holes_punch((Text){"."}, bytes, inode, holes, ok);
  return strcmp(outcome, error == 0 ? ok() : strerror(error)) == 0;
}

static void test_another_file_is_left_alone(void) {
  int64_t inode = fill_copy();
  assert(symlink("copy", "link") == 0);
  assert(punch_gives(ESTALE, "copy", inode + 1));
  assert(punch_gives(ELOOP, "link", inode));
  assert(punch_gives(ENOENT, "missing", inode));
  assert(punch_gives(ENOENT, "missing/copy", inode));
  assert(copy_is("abcdefgh"));

  assert(punch_gives(0, "copy", inode));
  assert(copy_is("a..de.gh"));
}

static void test_an_error_is_reported(int error, int holes_before, const char *expected) {
  planned_error = error;
  calls_before_error = holes_before;
  assert(punch_gives(error, "copy", fill_copy()));
  assert(copy_is(expected));
}

static void test_an_interrupted_call_is_repeated(void) {
  planned_error = EINTR;
  calls_before_error = 1;
  assert(punch_gives(0, "copy", fill_copy()));
  assert(copy_is("a..de.gh"));
}

int main(void) {
  test_another_file_is_left_alone();
  test_an_error_is_reported(EOPNOTSUPP, 0, "abcdefgh");
  test_an_error_is_reported(ENOSPC, 1, "a..defgh");
  test_an_interrupted_call_is_repeated();
}
