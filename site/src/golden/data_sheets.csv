motor,length,width,height,axle from rear,axle from bottom,weight,key face,spin,key torque,turns,ratio,free rpm,final percent
Flea 5,14.0,8.0,10.0,4.0,3.0,2.4,top,clockwise,8,9,5,300,50
Flea 6,14.0,8.0,10.0,4.0,3.0,2.4,left,clockwise,9,11,6,260,25
Flea 10,14.0,8.0,10.0,4.0,3.0,2.4,right,clockwise,9,11,10,230,30
Flea 13,14.0,8.0,10.0,4.0,3.0,2.4,left,counterclockwise,9,9,13,560,60
Flea 17,14.0,8.0,10.0,4.0,3.0,2.4,left,clockwise,7,9,17,570,40
Flea 21,14.0,8.0,10.0,4.0,3.0,2.4,rear,counterclockwise,8,5,21,510,50
Cricket 4,18.0,9.5,12.0,5.0,3.5,3.6,rear,counterclockwise,12,11,4,210,50
Cricket 6,18.0,9.5,12.0,5.0,3.5,3.6,left,counterclockwise,14,8,6,160,40
Cricket 10,18.0,9.5,12.0,5.0,3.5,3.6,top,clockwise,17,5,10,230,40
Cricket 12,18.0,9.5,12.0,5.0,3.5,3.6,left,clockwise,12,7,12,190,45
Cricket 16,18.0,9.5,12.0,5.0,3.5,3.6,top,clockwise,14,6,16,230,35
Cricket 21,18.0,9.5,12.0,5.0,3.5,3.6,right,clockwise,16,6,21,590,35
Minnow 4,26.0,8.0,11.0,6.0,3.5,4.1,right,counterclockwise,14,9,4,310,30
Minnow 7,26.0,8.0,11.0,6.0,3.5,4.1,rear,counterclockwise,16,6,7,380,25
Minnow 9,26.0,8.0,11.0,6.0,3.5,4.1,top,clockwise,16,6,9,380,25
Minnow 13,26.0,8.0,11.0,6.0,3.5,4.1,left,counterclockwise,16,9,13,550,25
Minnow 16,26.0,8.0,11.0,6.0,3.5,4.1,right,counterclockwise,18,5,16,420,35
Minnow 21,26.0,8.0,11.0,6.0,3.5,4.1,left,counterclockwise,17,10,21,430,30
Firefly 5,17.0,12.0,21.0,5.5,4.5,5.8,rear,counterclockwise,23,9,5,270,40
Firefly 6,17.0,12.0,21.0,5.5,4.5,5.8,right,clockwise,26,8,6,300,40
Firefly 9,17.0,12.0,21.0,5.5,4.5,5.8,right,clockwise,22,9,9,160,45
Firefly 13,17.0,12.0,21.0,5.5,4.5,5.8,top,counterclockwise,24,10,13,530,35
Firefly 16,17.0,12.0,21.0,5.5,4.5,5.8,left,clockwise,22,11,16,600,50
Firefly 22,17.0,12.0,21.0,5.5,4.5,5.8,left,counterclockwise,19,8,22,700,60
Sparrow 5,23.0,13.0,15.0,6.5,4.5,6.5,top,counterclockwise,27,6,5,310,40
Sparrow 7,23.0,13.0,15.0,6.5,4.5,6.5,right,clockwise,25,11,7,150,60
Sparrow 11,23.0,13.0,15.0,6.5,4.5,6.5,left,clockwise,29,9,11,180,30
Sparrow 13,23.0,13.0,15.0,6.5,4.5,6.5,rear,counterclockwise,30,11,13,210,50
Sparrow 18,23.0,13.0,15.0,6.5,4.5,6.5,right,clockwise,32,10,18,330,60
Sparrow 22,23.0,13.0,15.0,6.5,4.5,6.5,left,clockwise,24,7,22,690,45
Gecko 5,33.0,14.0,12.5,8.0,4.0,8.2,left,clockwise,34,10,5,320,60
Gecko 6,33.0,14.0,12.5,8.0,4.0,8.2,left,clockwise,36,11,6,320,50
Gecko 11,33.0,14.0,12.5,8.0,4.0,8.2,top,clockwise,33,11,11,480,35
Gecko 13,33.0,14.0,12.5,8.0,4.0,8.2,rear,clockwise,32,9,13,350,35
Gecko 18,33.0,14.0,12.5,8.0,4.0,8.2,right,counterclockwise,37,6,18,480,50
Gecko 23,33.0,14.0,12.5,8.0,4.0,8.2,left,clockwise,39,8,23,600,50
Magpie 5,27.0,15.0,19.0,7.5,5.5,10.4,right,counterclockwise,37,9,5,140,25
Magpie 7,27.0,15.0,19.0,7.5,5.5,10.4,rear,clockwise,43,9,7,170,25
Magpie 11,27.0,15.0,19.0,7.5,5.5,10.4,left,clockwise,38,8,11,340,35
Magpie 14,27.0,15.0,19.0,7.5,5.5,10.4,top,clockwise,35,8,14,440,35
Magpie 17,27.0,15.0,19.0,7.5,5.5,10.4,left,counterclockwise,37,10,17,360,50
Magpie 22,27.0,15.0,19.0,7.5,5.5,10.4,right,counterclockwise,48,9,22,410,30
Hare 4,24.0,18.0,31.0,8.0,7.0,15.5,rear,clockwise,51,7,4,290,30
Hare 6,24.0,18.0,31.0,8.0,7.0,15.5,right,counterclockwise,47,5,6,190,25
Hare 10,24.0,18.0,31.0,8.0,7.0,15.5,top,clockwise,48,10,10,380,25
Hare 13,24.0,18.0,31.0,8.0,7.0,15.5,left,clockwise,60,10,13,470,45
Hare 17,24.0,18.0,31.0,8.0,7.0,15.5,left,clockwise,45,11,17,470,45
Hare 22,24.0,18.0,31.0,8.0,7.0,15.5,left,clockwise,48,6,22,800,50
Carp 4,36.0,17.0,20.0,10.0,6.0,16.8,right,counterclockwise,58,8,4,180,35
Carp 6,36.0,17.0,20.0,10.0,6.0,16.8,right,counterclockwise,61,5,6,320,50
Carp 11,36.0,17.0,20.0,10.0,6.0,16.8,left,clockwise,66,7,11,440,35
Carp 15,36.0,17.0,20.0,10.0,6.0,16.8,right,clockwise,56,7,15,570,50
Carp 18,36.0,17.0,20.0,10.0,6.0,16.8,rear,counterclockwise,55,7,18,380,25
Carp 23,36.0,17.0,20.0,10.0,6.0,16.8,top,clockwise,59,10,23,450,30
Ox 5,42.0,24.0,28.0,12.0,9.0,29.0,left,clockwise,90,9,5,130,30
Ox 7,42.0,24.0,28.0,12.0,9.0,29.0,left,counterclockwise,94,9,7,250,45
Ox 11,42.0,24.0,28.0,12.0,9.0,29.0,top,clockwise,94,10,11,430,25
Ox 15,42.0,24.0,28.0,12.0,9.0,29.0,rear,clockwise,94,9,15,240,40
Ox 19,42.0,24.0,28.0,12.0,9.0,29.0,right,clockwise,91,7,19,520,35
Ox 23,42.0,24.0,28.0,12.0,9.0,29.0,left,counterclockwise,97,8,23,700,40
