station,from_m,to_m,coefficient,offset_m,exponent
mill-weir,0.000,0.300,1.38,0,2.5
mill-weir,0.300,0.900,2.147,0.2,1.5
town-bridge,0.150,0.620,8.42,0.18,2.31
town-bridge,0.620,2.400,11.07,0.3,1.904
town-bridge,2.400,5.200,31.72,1.25,2.57
