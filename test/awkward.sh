#!/bin/sh
# Runs the built program, $PROGRAM, on small draws that are slow to count in the published order.
set -eu
. "$(dirname "$0")/society.sh"

lot() {
  command=$1
  shift
  timeout 10 "$PROGRAM" "$command" awkward.csv awkward.quotas --seats "$seats" "$@"
}

# The minimums fill every seat.
seats=27
society awkward 108 region:27:1,1 specialty:8:0,13
lot chances > out.txt
grep -qx 'Valid committees: 18,014,398,241,046,528' out.txt
sha256sum out.txt | grep -q f8c7e56d2f73abeb81d2a1ecc01dfb5481a8a51189255cbc30b7b90be889a6d8

# Each region's hospitals are far apart in the quotas file.
seats=15
society awkward 243 hospital:81:0,1 region:27:0,2
lot chances > out.txt
grep -qx 'Valid committees: 100,657,782,712,422,729,927,450' out.txt
lot draw --number 98765432109876543210987 --names > out.txt
[ "$(paste -s -d ' ' out.txt)" = 'P2 P28 P33 P36 P41 P42 P57 P70 P89 P92 P93 P162 P185 P226 P231' ]

# No specialty can reach its maximum.
society awkward 54 region:27:0,1 specialty:8:0,10
printf '%s\n' P1 P2 P3 P6 P7 P11 P13 P16 P22 P27 P31 P35 P44 P51 P52 > c.txt
lot verify --committee c.txt --number 123456789012 > out.txt
grep -qx 'Valid committees: 569,634,324,480' out.txt
sha256sum out.txt | grep -q 9ca31d4194028482d0f892ce97a38d46ff287582f8c426925b1b174b7cffbb85
