# It then ran this on the same store, which left the files in second/.
cleanup
commit
put 7 2027-02-01 Bergen Sigrid
