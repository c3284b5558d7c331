# The last build that matched case exactly ran this on a new store, which is in exact/.
put 1 2027-03-01 OSLO Kite
put 2 2027-03-02 Oslo Kite
put 3 2027-03-03 Oslo KITE
put 4 2027-03-04 Oslo Kite
put 5 2027-03-05 oslo Kite
browse ann city=Oslo artist=Kite size=1
bookmark ann
