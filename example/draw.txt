Volunteers SHA-256: 24483de6f5332658e031e2df0218d35ca7cfbdc454f5fe0dede47fe7250ed015
Quotas SHA-256:     309d2d7c92e677720b6c0cb8c8fa7fa3c2f623ce287326766c9779c6a32a779b
Volunteers: 10, in 8 groups
Seats: 5
Valid committees: 25

WARNING: 1 volunteer is shut out by the quotas:
  Tarek Nabil
WARNING: 1 volunteer is guaranteed a seat:
  Laila Soliman

Committee number 17:
name           region       specialty   stage
Karim Fahmy    Cairo        medicine    early
Salma Ezzat    Delta        surgery     early
Nadia Lotfy    Delta        medicine    senior
Omar Shawky    Upper Egypt  surgery     senior
Laila Soliman  Sinai        psychiatry  senior

attribute  category     min  seats  max
region     Cairo          1      1    2
region     Delta          1      2    2
region     Upper Egypt    1      1    2
region     Sinai          1      1    -
specialty  medicine       1      2    3
specialty  surgery        1      2    2
specialty  psychiatry     0      1    1
stage      early          2      2    3
stage      senior         2      3    3
