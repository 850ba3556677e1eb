// Calls small_stack.stet as a library, from a thread with this many KiB of stack.

#include "small_stack.h"
#include <pthread.h>
#include <stdio.h>
#include <stdlib.h>

static int status = 0;

static void check(int64_t event_count) {
  small_stack_Text wrong = small_stack_wrong_answers(event_count);
  if (wrong.size > 0) {
    fwrite(wrong.data, 1, wrong.size, stderr);
    status = 1;
  }

  small_stack_drop_Text(&wrong);
}

static void *check_both_sizes(void *unused) {
  check(400);
  check(20000);
  return unused;
}

int main(int argc, char **argv) {
  pthread_attr_t attributes;
  pthread_t thread;
  if (argc != 2
      || pthread_attr_init(&attributes) != 0
      || pthread_attr_setstacksize(&attributes, strtoul(argv[1], NULL, 10) * 1024) != 0
      || pthread_create(&thread, &attributes, check_both_sizes, NULL) != 0
      || pthread_join(thread, NULL) != 0) {
    fputs("couldn't start a thread with that much stack\n", stderr);
    return 2;
  }

  return status;
}
