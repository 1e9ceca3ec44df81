# id  parent  mount point   peer group  slave of  state
20    -       /             -           -         busy
21    20      /srv/data     7           -         idle
22    20      /srv/logs     8           -         idle
