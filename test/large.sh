#!/bin/sh
# Runs all three commands of the built program, $PROGRAM, on a society of 1,200 volunteers.
set -eu

awk 'BEGIN {
  print "name,region,specialty,stage"
  for (n = 0; n < 1200; n++) print "V" n ",r" n % 5 ",s" int(n / 7) % 6 ",t" int(n / 53) % 3
  print "Only,Sinai,rare,t0"
  print "Rival,r0,rare,t1"
}' > volunteers.csv

awk 'BEGIN {
  print "attribute,category,min,max"
  for (n = 0; n < 5; n++) print "region,r" n ",2,4"
  for (n = 0; n < 6; n++) print "specialty,s" n ",1,4"
  for (n = 0; n < 3; n++) print "stage,t" n ",4,7"
  print "region,Sinai,1,"
  print "specialty,rare,,1"
}' > quotas.csv

lot() {
  command=$1
  shift
  "$PROGRAM" "$command" volunteers.csv quotas.csv --seats 17 "$@"
}

members_in() {
  sed -n '/^Committee number/,/^$/p' "$1" | awk 'NR > 2 && NF { print $1 }'
}

lot chances > chances.txt
grep -qx "Volunteers SHA-256: $(sha256sum volunteers.csv | cut -d ' ' -f 1)" chances.txt
grep -A 1 '1 volunteer is shut out' chances.txt | grep -qx '  Rival'
grep -A 1 '1 volunteer is guaranteed' chances.txt | grep -qx '  Only'
[ "$(grep -c '%' chances.txt)" = 1202 ]

last=$(sed -n 's/^To draw, pick a number from 0 to \(.*\) in public\.$/\1/p' chances.txt)
for number in "$last" 31415926535897932384626433; do
  lot draw --number "$number" > draw.txt
  members_in draw.txt > committee.txt
  [ "$(wc -l < committee.txt)" -eq 17 ]
  grep -qx Only committee.txt
  lot verify --committee committee.txt --number "$number" > verified.txt
done

# The first version gave this committee for that number. If it changes, past draws can't be verified.
members='V121 V129 V134 V157 V188 V269 V375 V542 V603 V621 V670 V866 V1115 V1118 V1167 V1168 Only'
[ "$(paste -s -d ' ' committee.txt)" = "$members" ]
grep -qx 'Valid committees: 16,666,349,959,888,419,436,710,820,464,568,274' chances.txt

code=0
lot draw --number "$(sed -n 's/^Valid committees: //p' chances.txt)" 2> refusal.txt || code=$?
[ "$code" = 1 ]
grep -qF "numbered from 0 to $last," refusal.txt

# A report that couldn't be written mustn't pass for a published one.
code=0
lot chances > /dev/full 2> lost.txt || code=$?
[ "$code" = 3 ]
grep -q 'the output is incomplete' lost.txt

# `--names` gives just the list that was verified above, and still names those whom the quotas decide.
lot draw --number 31415926535897932384626433 --names > names.txt 2> warnings.txt
cmp names.txt committee.txt
[ "$(cat warnings.txt)" = "$(grep -A 1 '^WARNING' draw.txt)" ]

# Nobody is announced if those warnings are lost.
code=0
lot draw --number 0 --names > names.txt 2> /dev/full || code=$?
[ "$code" = 3 ]
[ ! -s names.txt ]

# Ten members are replaced one at a time, and the other seven keep their seats.
printf 'event,value\ndrawn,"31,415,926,535,897,932,384,626,433"\n' > record.csv
head -n 9 committee.txt | awk '{ print "withdrew," $1; print "drawn," NR }' >> record.csv
echo "withdrew,$(sed -n 10p committee.txt)" >> record.csv
lot draw --record record.csv --number 10 > replaced.txt
grep -q '^Number 31,415,926,535,897,932,384,626,433 of 16,666,349,959,888,419,' replaced.txt
members_in replaced.txt > sitting.txt
[ "$(wc -l < sitting.txt)" -eq 17 ]
[ "$(grep -xF -f committee.txt sitting.txt)" = "$(tail -n 7 committee.txt)" ]

lot draw --record record.csv --number 10 --names > names.txt 2> warnings.txt
cmp names.txt sitting.txt

# Once it's recorded, that number seats just those whom `draw` did.
echo 'drawn,10' >> record.csv
lot verify --record record.csv --committee sitting.txt > verified.txt
grep -qx 'Sitting committee:' verified.txt
