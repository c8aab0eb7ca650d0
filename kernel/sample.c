// A sample kernel, with a correct build and others that each have one well-known bug. Like a real
// one, and unlike the harness's model, it only adjusts the priorities that a step affects.
//
// To start a kernel from this one, follow the build CORRECT, and leave out the code that names any
// other. The functions whose names begin with `fault_` do nothing in that build.
#include "rtk.h"

#include <signal.h>
#include <stdbool.h>
#include <stdio.h>
#include <stdlib.h>
#include <string.h>

// Add a build at the end, since the message for an unknown one lists them in this order.
// An unlock is out of order if its task still holds a mutex that it took later.
typedef enum {
  CORRECT,
  SHALLOW_BOOST,     // A boost reaches the holder, and not the tasks that it's blocked behind.
  DROP_TO_BASE,      // An unlock forgets the waiters on the mutexes that are still held.
  STICKY_BOOST,      // A boost lasts until the task's last mutex is released.
  UNLOCK_CRASH,      // An unlock that's out of order crashes.
  DESTROY_CRASH,     // Destroying a scheduler that has a blocked task crashes.
  READ_CRASH,        // Reading the priority of a blocked task that holds a mutex crashes.
  CYCLE_HANG,        // A boost goes round a deadlock forever.
  WILD_PRIORITY,     // A boosted task's last unlock leaves it far below the configured range.
  CREATE_CRASH,      // Making a scheduler with fewer than three tasks crashes.
  CREATE_HANG,       // Making a scheduler with fewer than three tasks hangs.
  READ_HANG,         // Reading the priority of a blocked task that holds a mutex hangs.
  DESTROY_HANG,      // Destroying a scheduler that has a blocked task hangs.
  UNLOCK_EXIT,       // An unlock that's out of order prints a message and calls exit(0).
  LATE_CRASH,        // An unlock that's out of order makes the process's next rtk_create crash.
  STALE_BOOST,       // A timeout ends the wait, but changes no priority.
  BLIND_PRIORITY,    // A new base priority becomes the task's effective one, and changes no other's.
  LAST_COME,         // A released mutex goes to its latest waiter, however urgent the others are.
  UNLOCK_TERM,       // An unlock that's out of order raises SIGTERM.
  UNLOCK_INTERRUPT,  // An unlock that's out of order raises SIGINT.
  POOL_LEAK,         // No scheduler is given back to the pool, so a process can make only two.
  BUILD_COUNT
} Build;

const char *const rtk_builds[BUILD_COUNT + 1] = {
  [CORRECT] = "correct",
  [SHALLOW_BOOST] = "shallow-boost",
  [DROP_TO_BASE] = "drop-to-base",
  [STICKY_BOOST] = "sticky-boost",
  [UNLOCK_CRASH] = "unlock-crash",
  [DESTROY_CRASH] = "destroy-crash",
  [READ_CRASH] = "read-crash",
  [CYCLE_HANG] = "cycle-hang",
  [WILD_PRIORITY] = "wild-priority",
  [CREATE_CRASH] = "create-crash",
  [CREATE_HANG] = "create-hang",
  [READ_HANG] = "read-hang",
  [DESTROY_HANG] = "destroy-hang",
  [UNLOCK_EXIT] = "unlock-exit",
  [LATE_CRASH] = "late-crash",
  [STALE_BOOST] = "stale-boost",
  [BLIND_PRIORITY] = "blind-priority",
  [LAST_COME] = "last-come",
  [UNLOCK_TERM] = "unlock-term",
  [UNLOCK_INTERRUPT] = "unlock-interrupt",
  [POOL_LEAK] = "pool-leak",
};

typedef struct Task Task;
typedef struct Mutex Mutex;

struct Task {
  int32_t base, priority;
  Mutex *held;  // The latest that it took comes first.
  Mutex *blocked_on;
  Task *next_waiter;
  bool is_unsettled;  // This is only set during settle_chain.
};

struct Mutex {
  Task *holder;
  Task *waiters;  // In the order that they came.
  Mutex *next_held;
};

struct rtk_scheduler {
  Build build;
  size_t task_count;
  Task *tasks;
  Mutex *mutexes;
};

// This stands for the memory that LATE_CRASH damages, so it outlasts the scheduler that set it.
static bool is_damaged;

static int schedulers_in_pool = 2;  // Only POOL_LEAK uses the pool.

static void hang(void) {
  while (1) {}
}

static void fault_in_create(Build build, size_t task_count) {
  if (task_count >= 3) return;
  if (build == CREATE_CRASH) raise(SIGSEGV);
  if (build == CREATE_HANG) hang();
}

static void fault_in_destroy(Build build, const Task *task) {
  if (!task->blocked_on) return;
  if (build == DESTROY_CRASH) abort();
  if (build == DESTROY_HANG) hang();
}

static void fault_in_unlock(Build build, const Task *task, const Mutex *mutex) {
  bool is_out_of_order = task->held != mutex;
  if (!is_out_of_order) return;
  if (build == UNLOCK_CRASH) raise(SIGSEGV);
  if (build == UNLOCK_TERM) raise(SIGTERM);
  if (build == UNLOCK_INTERRUPT) raise(SIGINT);
  if (build == LATE_CRASH) is_damaged = true;
  if (build == UNLOCK_EXIT) {
    puts("rtk: halted");
    exit(0);
  }
}

static void fault_in_read(Build build, const Task *task) {
  bool is_blocked_holder = task->blocked_on && task->held;
  if (!is_blocked_holder) return;
  if (build == READ_CRASH) raise(SIGSEGV);
  if (build == READ_HANG) hang();
}

rtk_scheduler *rtk_create(const rtk_config *config) {
  if (is_damaged) raise(SIGSEGV);

  Build build = CORRECT;
  while (build < BUILD_COUNT && strcmp(rtk_builds[build], config->build) != 0) build++;
  if (build == BUILD_COUNT) return NULL;

  for (size_t task = 0; task < config->task_count; task++) {
    int32_t base = config->base_priorities[task];
    if (base < config->lowest_priority || base > config->highest_priority) return NULL;
  }

  fault_in_create(build, config->task_count);
  if (build == POOL_LEAK) {
    if (schedulers_in_pool == 0) return NULL;
    schedulers_in_pool--;
  }

  // calloc may return NULL for no items, so each table has a spare.
  rtk_scheduler *scheduler = malloc(sizeof *scheduler);
  Task *tasks = calloc(config->task_count + 1, sizeof *tasks);
  Mutex *mutexes = calloc(config->mutex_count + 1, sizeof *mutexes);
  if (!scheduler || !tasks || !mutexes) {
    free(scheduler);
    free(tasks);
    free(mutexes);
    return NULL;
  }

  for (size_t task = 0; task < config->task_count; task++) {
    tasks[task].base = tasks[task].priority = config->base_priorities[task];
  }
  *scheduler = (rtk_scheduler){build, config->task_count, tasks, mutexes};
  return scheduler;
}

void rtk_destroy(rtk_scheduler *scheduler) {
  for (size_t task = 0; task < scheduler->task_count; task++) {
    fault_in_destroy(scheduler->build, &scheduler->tasks[task]);
  }
  free(scheduler->tasks);
  free(scheduler->mutexes);
  free(scheduler);
}

static void acquire(Task *task, Mutex *mutex) {
  mutex->holder = task;
  mutex->next_held = task->held;
  task->held = mutex;
  task->blocked_on = NULL;
}

static void release(Task *task, Mutex *mutex) {
  Mutex **link = &task->held;
  while (*link != mutex) link = &(*link)->next_held;
  *link = mutex->next_held;
  mutex->holder = NULL;
}

// Stops at a holder that's urgent enough already, which also ends the walk round a cycle.
static void boost_chain(Build build, Task *waiter) {
  // C lets a compiler assume that a loop ends, unless its condition is a constant.
  while (1) {
    if (!waiter->blocked_on) return;
    Task *holder = waiter->blocked_on->holder;
    if (holder->priority < waiter->priority) {
      holder->priority = waiter->priority;
    } else if (build != CYCLE_HANG) {
      return;
    }
    if (build == SHALLOW_BOOST) return;
    waiter = holder;
  }
}

// Returns the link to the first of the most urgent waiters, which holds NULL if there are none.
static Task **top_waiter(Mutex *mutex) {
  Task **top = &mutex->waiters;
  for (Task **link = top; *link; link = &(*link)->next_waiter) {
    if ((*link)->priority > (*top)->priority) top = link;
  }
  return top;
}

// Returns the link to the latest waiter, which holds NULL if there are none.
static Task **last_waiter(Mutex *mutex) {
  Task **last = &mutex->waiters;
  while (*last && (*last)->next_waiter) last = &(*last)->next_waiter;
  return last;
}

static int32_t residual_priority(Build build, Task *task) {
  if (build == DROP_TO_BASE) return task->base;
  if (build == WILD_PRIORITY && !task->held && task->priority > task->base) return INT32_MIN;
  if (build == STICKY_BOOST && task->held) return task->priority;

  int32_t priority = task->base;
  for (Mutex *mutex = task->held; mutex; mutex = mutex->next_held) {
    Task *waiter = *top_waiter(mutex);
    if (waiter && waiter->priority > priority) priority = waiter->priority;
  }
  return priority;
}

static Task *blocker_of(Task *task) { return task->blocked_on ? task->blocked_on->holder : NULL; }

// Works out the priorities of a task and of those that it's blocked behind. They all drop to their
// bases first, or the tasks of a cycle would keep each other boosted. No build has a bug here.
static void settle_chain(Task *start) {
  Task *last = start;
  for (Task *task = start; task && !task->is_unsettled; task = blocker_of(task)) {
    task->is_unsettled = true;
    task->priority = task->base;
    last = task;
  }

  for (Task *task = start; task && task->is_unsettled; task = blocker_of(task)) {
    task->is_unsettled = false;
    task->priority = residual_priority(CORRECT, task);
  }

  // If the chain ends in a cycle, only its last task is sure to have heard from all the others.
  boost_chain(CORRECT, last);
}

void rtk_lock(rtk_scheduler *scheduler, size_t task_number, size_t mutex_number) {
  Task *task = &scheduler->tasks[task_number];
  Mutex *mutex = &scheduler->mutexes[mutex_number];
  if (!mutex->holder) {
    acquire(task, mutex);
    return;
  }

  Task **end = &mutex->waiters;
  while (*end) end = &(*end)->next_waiter;
  *end = task;
  task->next_waiter = NULL;
  task->blocked_on = mutex;
  boost_chain(scheduler->build, task);
}

void rtk_unlock(rtk_scheduler *scheduler, size_t task_number, size_t mutex_number) {
  Task *task = &scheduler->tasks[task_number];
  Mutex *mutex = &scheduler->mutexes[mutex_number];
  fault_in_unlock(scheduler->build, task, mutex);
  release(task, mutex);

  Task **next = scheduler->build == LAST_COME ? last_waiter(mutex) : top_waiter(mutex);
  Task *successor = *next;
  if (successor) {
    *next = successor->next_waiter;
    acquire(successor, mutex);

    // In any other build it's the most urgent waiter, so those that stay behind can't boost it.
    if (scheduler->build == LAST_COME) settle_chain(successor);
  }

  task->priority = residual_priority(scheduler->build, task);
}

void rtk_timeout(rtk_scheduler *scheduler, size_t task_number, size_t mutex_number) {
  Task *task = &scheduler->tasks[task_number];
  Mutex *mutex = &scheduler->mutexes[mutex_number];
  Task **link = &mutex->waiters;
  while (*link != task) link = &(*link)->next_waiter;
  *link = task->next_waiter;
  task->blocked_on = NULL;
  if (scheduler->build != STALE_BOOST) settle_chain(mutex->holder);
}

void rtk_set_base_priority(rtk_scheduler *scheduler, size_t task_number, int32_t priority) {
  Task *task = &scheduler->tasks[task_number];
  task->base = task->priority = priority;
  if (scheduler->build != BLIND_PRIORITY) settle_chain(task);
}

int32_t rtk_priority(rtk_scheduler *scheduler, size_t task_number) {
  Task *task = &scheduler->tasks[task_number];
  fault_in_read(scheduler->build, task);
  return task->priority;
}

size_t rtk_holder(rtk_scheduler *scheduler, size_t mutex_number) {
  Task *holder = scheduler->mutexes[mutex_number].holder;
  return holder ? (size_t)(holder - scheduler->tasks) : RTK_NO_HOLDER;
}
