id,speed,flow,weight
part load,0.178,0.135,1500
best point,0.178,0.155,3000
full load,0.170,0.190,2500
