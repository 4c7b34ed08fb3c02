kind,name,x,y,z
levee,North dike,512000,5803055,8
levee,North dike,512100,5803015,8
channel,Mill brook,512015,5803070,3.5
channel,Mill brook,512015,5803000,2.1
channel,Field drain,512085,5803070,4
channel,Field drain,512085,5803000,4
culvert,Mill sluice,512015,5803052,3.1
culvert,Mill sluice,512015,5803046,3
