# The build of 2027-01-07 ran this on a new store, which left the files in first/.
clock 2027-01-07T12:00:00.000001Z
put 1 2027-03-01 Tromsø 'The Owls'
put 2 2027-03-05 Tromsø 'The Owls'
put 3 2027-03-05 Tromsø 'The Owls'
put 4 2027-03-05 Oslo 'The Owls'
put 5 2027-03-05 Tromsø Aurora
put 6 2027-03-09 Tromsø 'The Owls'
put 9223372036854775807 2027-03-06 Tromsø 'The Owls'
browse ann size=2 city=Tromsø artist='The Owls' from=2027-03-02 to=2027-03-08 ttl=1h
next ann
commit
move 3 2027-03-20
browse bo size=1 fresh=0s ttl=1m
move 3 2027-03-21
delete 2
wait 1m
