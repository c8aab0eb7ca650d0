// The C side of kernel.stet. To test your own kernel, name its sources on the cc line.
// files: kernel
// cc: -Ikernel kernel/sample.c
#include <stdlib.h>
#include <string.h>
#include "rtk.h"
#include "stet.h"

// There's no lock, since the only call that can overlap another is end_process.
struct Scheduler {
  rtk_scheduler *instance;  // This is NULL between scripts.
  size_t task_count;
  char build[];
};

// If the process died between two calls, the handle was reopened with no scheduler in it. Dying
// again has that crash recorded against the script, whichever call comes next.
static rtk_scheduler *instance_of(Scheduler *self) {
  if (!self->instance) abort();
  return self->instance;
}

static TextList kernel_builds(void) {
  TextList names = {0};
  for (const char *const *name = rtk_builds; *name; name++) stet_push(&names, stet_string(*name));
  return names;
}

static void kernel_end_process(void) { _Exit(EXIT_FAILURE); }

static Scheduler *kernel_Scheduler_open(Text build) {
  Scheduler *self = calloc(1, sizeof *self + build.size + 1);
  if (!self) abort();
  memcpy(self->build, build.data, build.size);
  return self;
}

static void kernel_free_Scheduler(Scheduler *self) {
  if (self->instance) rtk_destroy(self->instance);
  free(self);
}

// Stet's Priority has the range of an int32_t, so nothing is lost in the conversions.
static bool kernel_Scheduler_start(Scheduler *self, int64_t lowest, int64_t highest, IntList bases,
                                   int64_t mutex_count) {
  int32_t *base_priorities = stet_allocate(bases.size * sizeof *base_priorities);
  for (size_t task = 0; task < bases.size; task++) base_priorities[task] = (int32_t)bases.data[task];

  self->task_count = bases.size;
  self->instance = rtk_create(&(rtk_config){
    .build = self->build,
    .lowest_priority = (int32_t)lowest,
    .highest_priority = (int32_t)highest,
    .base_priorities = base_priorities,
    .task_count = bases.size,
    .mutex_count = (size_t)mutex_count,
  });
  return self->instance != NULL;
}

static void kernel_Scheduler_lock(Scheduler *self, int64_t task, int64_t mutex) {
  rtk_lock(instance_of(self), (size_t)task, (size_t)mutex);
}

static void kernel_Scheduler_unlock(Scheduler *self, int64_t task, int64_t mutex) {
  rtk_unlock(instance_of(self), (size_t)task, (size_t)mutex);
}

static IntList kernel_Scheduler_priorities(Scheduler *self) {
  rtk_scheduler *instance = instance_of(self);
  IntList priorities = {stet_allocate(self->task_count * sizeof(int64_t)), self->task_count};
  for (size_t task = 0; task < priorities.size; task++) {
    priorities.data[task] = rtk_priority(instance, task);
  }
  return priorities;
}

static void kernel_Scheduler_stop(Scheduler *self) {
  rtk_destroy(instance_of(self));
  self->instance = NULL;
}
