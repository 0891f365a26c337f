// Runs part of a test where it can't affect the rest.
#pragma once

#include <sys/wait.h>
#include <unistd.h>

#include "expect.hpp"

// Returns the process's status, as `waitpid` gives it, which is 0 if `work` returned.
template <class Work>
int in_a_new_process(Work work) {
  pid_t child = fork();
  if (child == 0) {
    work();
    _exit(0);
  }

  int status = 0;
  EXPECT(waitpid(child, &status, 0) == child);
  return status;
}
