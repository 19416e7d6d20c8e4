# The club's hill, with 32 sidings of 3 m behind five levels of switches.
push 50
aim 50
engine 4

track hill length 450 fall 55 to lead
track lead length 480 fall 10 brake 150 to t0 t1
track t0 length 320 fall 6 to t00 t01
track t00 length 260 fall 6 to t000 t001
track t000 length 260 fall 6 to t0000 t0001
track t0000 length 260 fall 6 to s0 s1
track t0001 length 260 fall 6 to s2 s3
track t001 length 260 fall 6 to t0010 t0011
track t0010 length 260 fall 6 to s4 s5
track t0011 length 260 fall 6 to s6 s7
track t01 length 260 fall 6 to t010 t011
track t010 length 260 fall 6 to t0100 t0101
track t0100 length 260 fall 6 to s8 s9
track t0101 length 260 fall 6 to s10 s11
track t011 length 260 fall 6 to t0110 t0111
track t0110 length 260 fall 6 to s12 s13
track t0111 length 260 fall 6 to s14 s15
track t1 length 320 fall 6 to t10 t11
track t10 length 260 fall 6 to t100 t101
track t100 length 260 fall 6 to t1000 t1001
track t1000 length 260 fall 6 to s16 s17
track t1001 length 260 fall 6 to s18 s19
track t101 length 260 fall 6 to t1010 t1011
track t1010 length 260 fall 6 to s20 s21
track t1011 length 260 fall 6 to s22 s23
track t11 length 260 fall 6 to t110 t111
track t110 length 260 fall 6 to t1100 t1101
track t1100 length 260 fall 6 to s24 s25
track t1101 length 260 fall 6 to s26 s27
track t111 length 260 fall 6 to t1110 t1111
track t1110 length 260 fall 6 to s28 s29
track t1111 length 260 fall 6 to s30 s31

siding s0 length 3000 fall 3 brake 150
siding s1 length 3000 fall 3 brake 150
siding s2 length 3000 fall 3 brake 150
siding s3 length 3000 fall 3 brake 150
siding s4 length 3000 fall 3 brake 150
siding s5 length 3000 fall 3 brake 150
siding s6 length 3000 fall 3 brake 150
siding s7 length 3000 fall 3 brake 150
siding s8 length 3000 fall 3 brake 150
siding s9 length 3000 fall 3 brake 150
siding s10 length 3000 fall 3 brake 150
siding s11 length 3000 fall 3 brake 150
siding s12 length 3000 fall 3 brake 150
siding s13 length 3000 fall 3 brake 150
siding s14 length 3000 fall 3 brake 150
siding s15 length 3000 fall 3 brake 150
siding s16 length 3000 fall 3 brake 150
siding s17 length 3000 fall 3 brake 150
siding s18 length 3000 fall 3 brake 150
siding s19 length 3000 fall 3 brake 150
siding s20 length 3000 fall 3 brake 150
siding s21 length 3000 fall 3 brake 150
siding s22 length 3000 fall 3 brake 150
siding s23 length 3000 fall 3 brake 150
siding s24 length 3000 fall 3 brake 150
siding s25 length 3000 fall 3 brake 150
siding s26 length 3000 fall 3 brake 150
siding s27 length 3000 fall 3 brake 150
siding s28 length 3000 fall 3 brake 150
siding s29 length 3000 fall 3 brake 150
siding s30 length 3000 fall 3 brake 150
siding s31 length 3000 fall 3 brake 150
