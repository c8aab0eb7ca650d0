# A wait times out at the end of a chain, and then in its middle. Each takes its boost with it.
task low 1
task mid 5
task high 9
mutex a
mutex b

lock low a
lock mid b
lock mid a       # low rises to 5
lock high b      # mid and low rise to 9
timeout high b   # both drop to 5
lock high b      # and rise to 9 again
timeout mid a    # low drops to 1, but mid stays at 9, since it still holds b
unlock mid b
unlock high b
unlock low a
