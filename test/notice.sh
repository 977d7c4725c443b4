#!/bin/sh
# Gives the built program, $PROGRAM, a long count that it doesn't foresee, and stops it after 10 s.
set -eu

awk 'BEGIN {
  print "name,hospital,sex,stage"
  for (n = 0; n < 3000; n++) print "P" n ",h" n % 499 ",x" n % 2 ",s" n % 3
}' > volunteers.csv

{
  echo attribute,category,min,max
  seq -f hospital,h%g,0,1 0 498
  seq -f sex,x%g,16, 0 1
  seq -f stage,s%g,10,16 0 2
} > quotas.csv

code=0
timeout 10 "$PROGRAM" chances volunteers.csv quotas.csv --seats 40 > out.txt 2> err.txt || code=$?
[ "$code" = 124 ]
[ "$(grep -c 'this may take minutes' err.txt)" = 1 ]
