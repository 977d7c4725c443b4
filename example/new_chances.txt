Volunteers SHA-256: 24483de6f5332658e031e2df0218d35ca7cfbdc454f5fe0dede47fe7250ed015
Quotas SHA-256:     309d2d7c92e677720b6c0cb8c8fa7fa3c2f623ce287326766c9779c6a32a779b
Record SHA-256:     08d5c07b05de90f269648a52e2d7de0d1312b0353d9ccb1d11012043b42bbb24
Volunteers: 10, in 8 groups
Seats: 5
Seats to fill: 2
Valid committees: 2

WARNING: 2 volunteers are shut out by the quotas:
  Mona Adel
  Tarek Nabil
WARNING: 1 volunteer is guaranteed a seat:
  Mariam Girgis

Number 17 of 25 seated:
  Karim Fahmy
  Salma Ezzat
  Nadia Lotfy
  Omar Shawky
  Laila Soliman
Withdrew: Nadia Lotfy
Withdrew: Omar Shawky

group  name           region       specialty   stage   chance  exactly
    1  Mona Adel      Cairo        medicine    early       0%  0
    1  Karim Fahmy    Cairo        medicine    early     100%  1
    2  Hoda Mansour   Cairo        surgery     senior  50.00%  1/2
    3  Tarek Nabil    Cairo        psychiatry  early       0%  0
    4  Youssef Hanna  Delta        medicine    senior  50.00%  1/2
    4  Nadia Lotfy    Delta        medicine    senior      0%  0
    5  Salma Ezzat    Delta        surgery     early     100%  1
    6  Mariam Girgis  Upper Egypt  medicine    early     100%  1
    7  Omar Shawky    Upper Egypt  surgery     senior      0%  0
    8  Laila Soliman  Sinai        psychiatry  senior    100%  1
The chances add up to exactly 5, the number of seats.

To draw, pick a number from 0 to 1 in public.
Roll a ten-sided die 1 time, for its digits from left to right.
As soon as the number is bound to be too high, start again from the first digit.
