# Who gets a released mutex: the most urgent waiter, and among equals the one that came first.
task owner 1
task first 5
task second 5
mutex a

lock owner a
lock first a
lock second a
unlock owner a      # first gets it, though either choice gives the same priorities
lock owner a
priority owner 6
unlock first a      # owner came last, but is now the most urgent
lock first a
timeout second a
lock second a       # second has lost its place
unlock owner a      # so first gets it
unlock first a
unlock second a
