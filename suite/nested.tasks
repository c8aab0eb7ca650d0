# A task with two mutexes drops one level at each unlock.
task low 1
task mid 5
task high 9
mutex outer
mutex inner

lock low outer
lock low inner
lock mid outer     # low rises to 5
lock high inner    # low rises to 9
unlock low inner   # low drops to 5, since mid still waits
unlock low outer   # low drops to 1
unlock high inner
unlock mid outer
