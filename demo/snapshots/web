# id  parent  mount point   peer group  slave of  state
40    -       /             -           -         busy
41    40      /data         7           -         idle
42    40      /var/log/app  -           8         busy
