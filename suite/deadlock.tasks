# Two tasks take two mutexes in opposite orders, and a third then waits behind them.
task left 2
task right 4
task high 9
mutex a
mutex b

lock left a
lock right b
lock left b
lock right a   # this closes the cycle, and left rises to 4
lock high a    # both rise to 9
