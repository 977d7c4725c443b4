Karim Fahmy
Hoda Mansour
Salma Ezzat
Mariam Girgis
Laila Soliman
