attribute,category,min,max
region,Cairo,1,2
region,Delta,1,2
region,Upper Egypt,1,2
region,Sinai,1,
specialty,medicine,1,3
specialty,surgery,1,2
specialty,psychiatry,0,1
stage,early,2,3
stage,senior,2,3
