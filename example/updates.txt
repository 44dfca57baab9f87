# One statement on each line.
set days = days + 2 where line between 2000 and 2999  # two weather days
set rate = rate * 105% where dept = 'Camera'  # union rise
set allowance = 175 where dept = 'Cast'
set rate = rate + 25 where dept = 'Grip'
set days = days + 1 where dept in ('Camera', 'Sound')  # test day
set allowance = allowance + 40 where rate > 800 and dept <> 'Cast'
set total = (rate + allowance) * days where line < 9000
set total = 10% * sum(total where line < 9000) where line = 9001
