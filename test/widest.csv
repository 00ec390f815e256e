station,from_m,to_m,coefficient,offset_m,exponent
w,-10000,9000,1.41,-10000,1.5
w,9000,10000,28.356,-10000,1.196
