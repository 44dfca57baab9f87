┌F2eч3≤└Hg<╢н!i╪#кте