# A boost passes along a chain: high waits for mid, which waits for low.
task low 1
task mid 5
task high 9
mutex a
mutex b

lock low a
lock mid b
lock mid a     # low rises to 5
lock high b    # mid and low rise to 9
unlock low a   # low drops to 1, and mid gets a
unlock mid a
unlock mid b   # mid drops to 5
unlock high b
