name,region,specialty,stage
Mona Adel,Cairo,medicine,early
Karim Fahmy,Cairo,medicine,early
Hoda Mansour,Cairo,surgery,senior
Tarek Nabil,Cairo,psychiatry,early
Salma Ezzat,Delta,surgery,early
Youssef Hanna,Delta,medicine,senior
Nadia Lotfy,Delta,medicine,senior
Omar Shawky,Upper Egypt,surgery,senior
Mariam Girgis,Upper Egypt,medicine,early
Laila Soliman,Sinai,psychiatry,senior
