#!/bin/sh
# Feeds one run's answers to another on the same store. It runs in an empty folder.
set -eu

listings() {
  timeout 30 "$PROGRAM" "$@" || echo "listings $*: exit code $?" >> failures
}

# Checks that every run ended well, and what the last one printed.
expect_output() {
  [ ! -e failures ] || { cat failures; exit 1; }
  [ "$(cat out)" = "$1" ] || { echo "expected '$1', but got: $(cat out)"; exit 1; }
}

# The first run's input ends while the second has the store.
echo 'put 1 2027-03-01 Oslo Aurora' | listings shows
for option in --require-commit ''; do
  { printf 'get 1\nrestart\n'; sleep 1; } | listings $option shows |
    while read -r id _; do printf 'move %s 2027-04-01\ncommit\n' "$id"; done |
    listings $option shows > out
  expect_output committed
done

# So it does if its answers overfill the pipe.
seq 50000 | sed 's/.*/put & 2027-03-01 Oslo Band/' | listings big
printf 'browse ann size=50000\nrestart\n' | listings --require-commit big |
  awk 'NR > 1 { print "delete", $1; if (++deleted % 1000 == 0) print "commit" }' |
  listings --require-commit big > out
expect_output "$(yes committed | head -50)"
echo status | listings big | awk 'NR == 1 { print $1, $2 }' > out
expect_output '0 listings'
