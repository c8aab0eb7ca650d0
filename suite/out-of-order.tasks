# The outer mutex is released first, while the most urgent task waits for the inner one.
task low 1
task high 9
mutex outer
mutex inner

lock low outer
lock low inner
lock high inner    # low rises to 9
unlock low outer   # low stays at 9
unlock low inner   # low drops to 1
unlock high inner
