// What the harness needs from a kernel library. Tasks and mutexes are numbered from 0, in the order
// that the script declares them. A larger priority is more urgent.
//
// No function really blocks or switches tasks. Each updates the scheduler's records and returns.
// The calls come one at a time, though not always on the same thread.
#ifndef RTK_H
#define RTK_H

#include <stddef.h>
#include <stdint.h>

typedef struct rtk_scheduler rtk_scheduler;

// This is only valid during the call to rtk_create.
typedef struct {
  const char *build;  // One of rtk_builds.
  int32_t lowest_priority, highest_priority;
  const int32_t *base_priorities;
  size_t task_count, mutex_count;
} rtk_config;

// The names of the library's builds, followed by NULL. The first is the default.
extern const char *const rtk_builds[];

// Makes a scheduler whose tasks can all run, and whose mutexes are all free. Returns NULL if it
// can't. The process may have run other schedulers, one after another, so reset any globals here.
rtk_scheduler *rtk_create(const rtk_config *config);

// Tasks may still hold mutexes, be blocked or be deadlocked.
void rtk_destroy(rtk_scheduler *scheduler);

// The task takes the mutex if it's free, and otherwise blocks on it, even if that closes a cycle.
// The task isn't blocked already.
void rtk_lock(rtk_scheduler *scheduler, size_t task, size_t mutex);

// The mutex goes to the waiter with the highest effective priority, and among equals to the one
// that has waited longest. The task holds the mutex, and isn't blocked.
void rtk_unlock(rtk_scheduler *scheduler, size_t task, size_t mutex);

// The task stops waiting for the mutex, without getting it. It keeps what it holds, and can run
// again. The task is blocked on that mutex, and may be deadlocked.
void rtk_timeout(rtk_scheduler *scheduler, size_t task, size_t mutex);

// Changes the task's base priority, even if it's blocked or deadlocked. A waiter keeps its place
// among equals. The priority is within the configured range.
void rtk_set_base_priority(rtk_scheduler *scheduler, size_t task, int32_t priority);

// Returns the task's effective priority.
int32_t rtk_priority(rtk_scheduler *scheduler, size_t task);

#define RTK_NO_HOLDER SIZE_MAX

// Returns the task that holds the mutex, or RTK_NO_HOLDER if it's free.
size_t rtk_holder(rtk_scheduler *scheduler, size_t mutex);

#endif
