Volunteers SHA-256: 24483de6f5332658e031e2df0218d35ca7cfbdc454f5fe0dede47fe7250ed015
Quotas SHA-256:     309d2d7c92e677720b6c0cb8c8fa7fa3c2f623ce287326766c9779c6a32a779b
Volunteers: 10, in 8 groups
Seats: 5
Valid committees: 25

WARNING: 1 volunteer is shut out by the quotas:
  Tarek Nabil
WARNING: 1 volunteer is guaranteed a seat:
  Laila Soliman

group  name           region       specialty   stage   chance  exactly
    1  Mona Adel      Cairo        medicine    early   52.00%  13/25
    1  Karim Fahmy    Cairo        medicine    early   52.00%  13/25
    2  Hoda Mansour   Cairo        surgery     senior  32.00%  8/25
    3  Tarek Nabil    Cairo        psychiatry  early       0%  0
    4  Youssef Hanna  Delta        medicine    senior  40.00%  2/5
    4  Nadia Lotfy    Delta        medicine    senior  40.00%  2/5
    5  Salma Ezzat    Delta        surgery     early   60.00%  3/5
    6  Mariam Girgis  Upper Egypt  medicine    early   72.00%  18/25
    7  Omar Shawky    Upper Egypt  surgery     senior  52.00%  13/25
    8  Laila Soliman  Sinai        psychiatry  senior    100%  1
The chances add up to exactly 5, the number of seats.

To draw, pick a number from 0 to 24 in public.
Roll a ten-sided die 2 times, for its digits from left to right.
As soon as the number is bound to be too high, start again from the first digit.
