// Parts of scripts that the tests in several files build on.
pub const cast = "task low 1\ntask mid 5\ntask high 9\nmutex a\nmutex b\n"
pub const ladder = cast + "lock low a\nlock mid b\nlock mid a\nlock high b\n"
pub const calm = cast + "lock low a\nlock high a\nunlock low a\nunlock high a\n"

pub const knot = "task left 2\ntask right 4\ntask high 9\nmutex a\nmutex b\n"
  + "lock left a\nlock right b\nlock left b\nlock right a\n"

pub const queue = "task owner 1\ntask first 5\ntask second 5\nmutex a\n"
  + "lock owner a\nlock first a\nlock second a\n"

pub const pair = "task low 1\ntask high 9\nmutex a\nlock low a\nlock high a\n"
