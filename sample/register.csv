number,object,community,term,fiber,technique,length_cm,width_cm
112-114,servilleta,S. Mateo del Mar,,algodón,"telar de cintura, brocado",60,45
115a-c,traje de fiesta,Juchitan,,terciopelo,bordado,,
T-020a,huipil,Yalalag,,algodón,telar de cintura,110,90
T-020b,enredo,Yalalag,,algodón,telar de cintura,180,95
1998.7.1,huipil,San Pedro Amuzgos,chuey,algodón coyuchi,"telar de cintura, brocado",98,72
1998.7.2,rebozo,Mitla,,lana,telar de pedal,200,70
