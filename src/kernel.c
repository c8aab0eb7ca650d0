// The C side of kernel.stet. To test your own kernel, name its sources on the cc line.
// files: kernel
// cc: -Ikernel kernel/sample.c
#include <signal.h>
#include <stdlib.h>
#include <string.h>
#include "rtk.h"
#include "stet.h"

enum { NO_HOLDER = -1 };  // This is no_holder in kernel.stet.

// There's no lock, since the only call that can overlap another is end_process.
struct Scheduler {
  rtk_scheduler *instance;  // This is NULL between scripts.
  Reading reading;          // It has a place for each task and each mutex.
  bool is_used;             // A handle that was reopened in a new process begins unused.
  char build[];
};

// If the process died between two calls, the handle was reopened with no scheduler in it. Dying
// again has that crash recorded against the script, whichever call comes next.
static rtk_scheduler *instance_of(Scheduler *self) {
  if (!self->instance) abort();
  return self->instance;
}

// calloc may return NULL for no items, so the list has a spare.
static IntList zeros(size_t size) {
  IntList list = {calloc(size + 1, sizeof(int64_t)), size};
  if (!list.data) abort();
  return list;
}

static void free_reading(Reading reading) {
  free(reading.priorities.data);
  free(reading.holders.data);
}

// Stet shields this process from these signals, so a kernel would run on past a panic that raises
// one. It does so before the library loads and again after, so this runs ahead of the kernel's own
// constructors, and again as the handle is opened. SIGHUP stays shielded, for a suite under nohup.
__attribute__((constructor(101))) static void make_signals_fatal(void) {
  signal(SIGINT, SIG_DFL);
  signal(SIGTERM, SIG_DFL);
}

static TextList kernel_builds(void) {
  TextList names = {0};
  for (const char *const *name = rtk_builds; *name; name++) stet_push(&names, stet_string(*name));
  return names;
}

static void kernel_end_process(void) { _Exit(EXIT_FAILURE); }

static Scheduler *kernel_Scheduler_open(Text build) {
  make_signals_fatal();

  Scheduler *self = calloc(1, sizeof *self + build.size + 1);
  if (!self) abort();
  memcpy(self->build, build.data, build.size);
  return self;
}

static void kernel_free_Scheduler(Scheduler *self) {
  if (self->instance) rtk_destroy(self->instance);
  free_reading(self->reading);
  free(self);
}

static void kernel_Scheduler_load(Scheduler *self) { (void)self; }

// Stet's Priority has the range of an int32_t, so nothing is lost in the conversions.
static Start kernel_Scheduler_start(Scheduler *self, int64_t lowest, int64_t highest, IntList bases,
                                    int64_t mutex_count, bool is_reused) {
  if (is_reused && !self->is_used) return Start_process_lost;
  self->is_used = true;

  int32_t *base_priorities = stet_allocate(bases.size * sizeof *base_priorities);
  for (size_t task = 0; task < bases.size; task++) base_priorities[task] = (int32_t)bases.data[task];

  free_reading(self->reading);
  self->reading = (Reading){.priorities = zeros(bases.size), .holders = zeros((size_t)mutex_count)};

  self->instance = rtk_create(&(rtk_config){
    .build = self->build,
    .lowest_priority = (int32_t)lowest,
    .highest_priority = (int32_t)highest,
    .base_priorities = base_priorities,
    .task_count = bases.size,
    .mutex_count = (size_t)mutex_count,
  });
  return self->instance ? Start_started : Start_refused;
}

static void kernel_Scheduler_lock(Scheduler *self, int64_t task, int64_t mutex) {
  rtk_lock(instance_of(self), (size_t)task, (size_t)mutex);
}

static void kernel_Scheduler_unlock(Scheduler *self, int64_t task, int64_t mutex) {
  rtk_unlock(instance_of(self), (size_t)task, (size_t)mutex);
}

static void kernel_Scheduler_timeout(Scheduler *self, int64_t task, int64_t mutex) {
  rtk_timeout(instance_of(self), (size_t)task, (size_t)mutex);
}

static void kernel_Scheduler_set_base(Scheduler *self, int64_t task, int64_t base) {
  rtk_set_base_priority(instance_of(self), (size_t)task, (int32_t)base);
}

// The range is only for the operation's guarded claim.
static Reading kernel_Scheduler_reading(Scheduler *self, int64_t lowest, int64_t highest) {
  (void)lowest, (void)highest;
  rtk_scheduler *instance = instance_of(self);
  for (size_t task = 0; task < self->reading.priorities.size; task++) {
    self->reading.priorities.data[task] = rtk_priority(instance, task);
  }
  for (size_t mutex = 0; mutex < self->reading.holders.size; mutex++) {
    size_t holder = rtk_holder(instance, mutex);
    self->reading.holders.data[mutex] = holder == RTK_NO_HOLDER ? NO_HOLDER : (int64_t)holder;
  }
  return self->reading;
}

static Reading kernel_Scheduler_last_reading(Scheduler *self) { return self->reading; }

static void kernel_Scheduler_stop(Scheduler *self) {
  rtk_destroy(instance_of(self));
  self->instance = NULL;
}
