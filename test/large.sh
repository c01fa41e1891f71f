#!/bin/sh
# Checks and runs closets that are far larger than a home's, with only just enough memory.
set -eu

# Takes the number of hosts and of services.
check_closet() {
  awk -v hosts="$1" -v services="$2" 'BEGIN {
    for (s = 0; s < services; s++) {
      memory = 100 + s * s * 7919 % 3900
      used[s % hosts] += memory
      total += memory
      print "service s" s "\non h" s % hosts "\nmemory " memory "M\nmax-age 10m"
      for (h = 0; h < hosts; h++) {
        if (h != s % hosts) print "copy h" h " " s % 500 "s ago every " (s % 11 ? 5 : 11) "m"
      }
    }
    for (h = 0; h < hosts; h++) {
      printf "host h%d\nmemory %dM\n", h, used[h] + total / hosts / hosts
    }
  }' > large.closet

  code=0
  "$PROGRAM" check large.closet > checked || code=$?
  [ "$code" = 1 ]

  # Just the services that some plan leaves down are called unprotected.
  awk '$2 == "stays" { print $1 }' checked | sort > down
  sed -n 's/^Not protected: //p' checked | tr -s ', ' '\n' | sort | diff down -
}

try_closet() {
  check_closet "$@"
  "$PROGRAM" run large.closet '10m crash h0' > ran

  # Every move that the check promised was made.
  sed -n '/^If h0 fails/,/^$/p' checked | awk '$2 == "moves" { print $1, $4 }' | sort > promised
  awk '$2 == "moved" { print $1, $6 }' ran | sort > made
  [ -s promised ]
  [ -z "$(comm -23 promised made)" ]

  # Every move of a drain and of a refill finishes, so everything ends up at home with nothing lost.
  "$PROGRAM" run large.closet '1m drain h0' '2m refill h0' --until 3m > ran
  moves=$(grep -c 'is moving from' ran)
  [ "$(grep -c 'from a last copy' ran)" = "$moves" ]
  [ "$(grep -cE '^s[0-9]+ +(stayed|restarted) on .* -$' ran)" = "$2" ]
}

try_closet 3 1000
try_closet 7 100

# With waits, every promised move is still made, and none of them early.
check_closet 3 1000
awk '{ print } /^max-age/ && ++n % 2 { print "wait-for-disk 1m" }' large.closet > waits.closet
"$PROGRAM" check waits.closet > checked || [ $? = 1 ]
"$PROGRAM" run waits.closet '1m crash h0' > ran
sed -n '/^If h0 fails/,/^$/p' checked | awk '$2 == "moves" { print $1, $4 }' | tr -d , | sort > promised
awk '$2 == "moved" { print $1, $6 }' ran | sort > made
grep -q 'after waiting 1m' checked
[ -z "$(comm -23 promised made)" ]

# The longest wait outlasts a run that's cut short by a second.
tests=$(dirname "$0")
"$PROGRAM" run "$tests/closets/waits.closet" '1m crash mini' --until 1d59s > ran
grep -q 'nuc is waiting for the latest disk (wait-for-disk 1d)' ran
"$PROGRAM" run "$tests/closets/waits.closet" '1m crash mini' > ran
grep -q '^24:0.*nuc starts documents' ran

# This one is too hard for the search, which has to say so.
check_closet 9 200
grep -q 'the search was cut short' checked
