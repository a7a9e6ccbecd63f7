# Lost messages are sent again. A crash that outlasts the timeout fails the page.
replicas a b c
timeout 250ms
put 1..6 old
drop 1 write c
delete 2..3
drop 1 repair c
page by 2

crash b
scan 5.. by 2
scan 5.. by 2 on a c

# The coordinator crashes in the middle of a scan, and b comes back in the middle of the next.
after 30ms crash coordinator
scan by 2 on a c
restart coordinator
after 50ms restart b
scan 5.. by 2
