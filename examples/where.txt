# Row 500 stops being stuck, and one replica misses that.
replicas a b c
put 1..1000 open
put 500 stuck
put 777 stuck
scan where stuck
put 500 open on b c
scan where stuck
