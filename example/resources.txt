board finch
  allow no-bt gps
  node /bluetooth
    uses gpio14 gpio15
  node /uart
    status = disabled
    uses gpio14 gpio15

overlay no-bt
  patch /bluetooth
    status = disabled

overlay gps
  patch /uart
    status = okay
