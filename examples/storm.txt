# Random faults, with two scans and a write that overlap. Try it with --seed.
replicas a b c
loss 20%
duplicates 10%
delay 1ms 40ms
timeout 3s
put 1..200 v1
delete 11..150
put 100..104 v2
after 60ms scan on b c
after 150ms delete 181..190
scan on a b
wait 5s
loss 0%
scan by 100
show
