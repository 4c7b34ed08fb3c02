kind,name,x,y,z,width
levee,North dike,512000,5803055,8,20
levee,North dike,512100,5803015,8,20
channel,Mill brook,512015,5803070,3.5,20
channel,Mill brook,512015,5803000,2.1,20
channel,Field drain,512085,5803070,4,
channel,Field drain,512085,5803000,4,
culvert,Mill sluice,512015,5803052,3.1,2
culvert,Mill sluice,512015,5803046,3,2
