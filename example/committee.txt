Karim Fahmy
Salma Ezzat
Nadia Lotfy
Omar Shawky
Laila Soliman
