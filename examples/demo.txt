# Five concerts, three of them on the same day.
put 1 2027-03-01 Oslo Aurora
put 2 2027-03-05 Oslo 'The Owls'
put 3 2027-03-05 Bergen Sigrid
put 4 2027-03-05 Oslo Kvelertak
put 5 2027-03-09 Oslo Highasakite

browse ann size=2 ttl=1h
move 1 2027-03-20     # Without a snapshot, Ann would see this one twice,
move 5 2027-02-01     # and never see this one.
wait 10s
browse bo size=2      # Bo shares Ann's snapshot, which is under 30s old.

wait 1m
browse cy size=2 ttl=5m  # Cy gets a new one.
move 1 2027-03-21
restart
next ann
next ann
prev ann

wait 5m
cleanup               # Only Cy saw concert 1 on March 20, so that version goes.
status
