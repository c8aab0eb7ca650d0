# Base priorities change while tasks wait, at both ends of a chain.
task low 1
task mid 5
task high 9
mutex a
mutex b

lock low a
lock mid b
lock mid a         # low rises to 5
lock high b        # mid and low rise to 9
priority low 2     # low stays at 9
priority high 12   # mid and low rise to 12
priority high 0    # both drop to 5
priority mid 1     # mid drops to 1, and low to its own 2
unlock low a
unlock mid a
unlock mid b
unlock high b
