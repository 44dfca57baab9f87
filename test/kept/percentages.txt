keep total = rate * days - 50% where line < 90
set rate = rate + 5% where dept = 'Camera'
set fx = fx + -2.5% where fx + 10% > 0.9
set rate = sum(rate where fx - 10% > 0.7) + 15% where line = 90
set days = days + 100% where line < 90
