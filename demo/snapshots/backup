# id  parent  mount point   peer group  slave of  state
60    -       /             -           -         busy
61    60      /mnt/source   9           7         idle
62    60      /mnt/mirror   9           7         idle
63    60      /mnt/logs     -           8         idle
64    63      /mnt/logs/old -           -         idle
