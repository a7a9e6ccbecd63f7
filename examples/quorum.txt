# One replica misses a write that the other two confirm.
replicas a b c
put 1 old
drop 1 write a
put 1 new need 2
scan need 1
scan need 2
