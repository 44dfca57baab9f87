set item = 'Steadicam', dept = 'Second unit' where dept in ('Aerial', 'Camera', 'Marine')
set rate = rate * 103.5% + sum(days where dept <> 'Stunts') / sum(fx where item <> 'Diver') where item not in ('Pilot', 'Contingency')
set dept = 'Director''s unit', item = 'Régie' where rate between 600 and 700 and not dept = 'Wardrobe' and days > 0
SET Item = 'Pilot', DEPT = 'Aerial' where 'Nobody' = item or line = 30  # 'Not a text'
set total = rate * days * fx where (line < 90 and dept <> 'sound') and rate > 650
set total = 10% * sum(total where dept <> 'Reserve' and total > 0), dept = '' where line = 90
set item = 'Diver' where dept = 'Director''s unit'
