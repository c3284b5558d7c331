#!/bin/sh
# Tries the built program, $PROGRAM, on real files. It runs in an empty folder.
set -eu

# Runs a script on the store, saves what's printed in the files out and err, and checks the exit code.
run() {
  code=0
  printf '%s\n' "$2" | "$PROGRAM" db > out 2> err || code=$?
  [ "$code" = "$1" ] || { echo "$2: expected exit code $1, but got $code: $(cat out err)"; exit 1; }
}

expect_text() {
  grep -qF -- "$2" "$1" || { echo "expected '$2' in $1, but got: $(cat "$1")"; exit 1; }
}

cat > script <<'END'
put 1 2027-03-01 Oslo Aurora
put 2 2027-03-01 Bergen Sigrid
browse ann size=1
END
token=$("$PROGRAM" db script | awk '$1 == "next" { print $2 }')

run 0 "move 2 2027-01-01
cleanup"
run 0 "resume ann $token"
expect_text out '2 2027-03-01 Bergen Sigrid'

# Whoever can read the key can make tokens.
ls -l db/head > out
expect_text out '-rw-------'

# One run can feed another on the same store.
(sleep 0.2; echo 'browse bo size=1' | "$PROGRAM" db) |
  awk '$1 == "next" { print "resume bo", $2 }' | timeout 20 "$PROGRAM" db > out
expect_text out '2 2027-03-01 Bergen Sigrid'

# Whoever reads a run's last answers can edit the store meanwhile, even if they overfill the pipe.
seq 100000 | sed 's/.*/put & 2027-03-01 Oslo Band/' | "$PROGRAM" big
for ending in '' restart; do
  printf 'browse ann size=100000\n%s\n' "$ending" | "$PROGRAM" big | {
    read -r _
    echo 'move 1 2027-04-01' | timeout 20 "$PROGRAM" big || { echo 'the editor hung'; exit 1; }
    cat > /dev/null
  }
done

# Runs that start together take turns, and no edit is lost.
for id in $(seq 3 12); do echo "put $id 2027-03-02 Oslo Band" | "$PROGRAM" db & done
wait
run 0 status
expect_text out '12 listings'

# The option isn't taken for the store or the script, and a request that's cut short does nothing.
printf 'get 1\ncommit\ndelete 1' > cut
code=0
"$PROGRAM" --require-commit db cut > out 2> err || code=$?
[ "$code" = 2 ] || { echo "a request was cut short, but the exit code was $code"; exit 1; }
expect_text out committed
expect_text err 'the last batch had no `commit`'
run 0 'get 1'

run 1 "clock now
resume ann $token"
expect_text out 'the token has expired'

run 2 'move 1'
expect_text err 'line 1: usage: move ID DATE'

printf X | dd of=db/head bs=1 seek=4 conv=notrunc 2> /dev/null
run 3 status
expect_text err 'the store is damaged'

"$PROGRAM" --help > out
expect_text out 'usage: listings [options] STORE [SCRIPT]'
