# The first build that stamped its snapshots ran this on a new store, which is in stamped/.
clock 2027-01-07T12:00:00Z
put 1 2027-03-01 Oslo Aurora
put 2 2027-03-05 Oslo Sigrid
browse ann size=1 ttl=1h
move 2 2027-02-01
