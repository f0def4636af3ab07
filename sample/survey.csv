tag,location,object,community,term,fiber,technique,length_cm,width_cm
112,Drawer 1,servilleta,San Mateo del Mar,,algodón,telar de cintura y brocado,60,44
T-2,Drawer 1,servilleta,San Mateo del Mar,,algodón,telar de cintura y brocado,61,45
115a,Drawer 4,huipil,Juchitán de Zaragoza,bidaani’,terciopelo,bordado,52,58
T-20a,Drawer 6,huipil,Yalálag,,algodón,telar de cintura,109,90
1998.2.1b,Roll 2,enredo,Yalálag,,algodón,telar de cintura,178,95
1998.7.2,Roll 3,rebozo,Mitla,,lana,telar de pedal,198,70
,Box 9,servilleta,,,algodon,brocado y telar de cintura,44,58
,Box 9,enagua,Istmo,bizuudi’,terciopelo,bordado,100,190
