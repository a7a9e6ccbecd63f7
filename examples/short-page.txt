# One replica misses a deletion, and another misses an insert.
replicas a b c
put 1..12 old
delete 2..8 on a c
put 5 new on b c
scan by 4 on a b
show
