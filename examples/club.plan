# A hill with six sidings. Lengths are in mm, and falls in mm for each metre.
push 50
aim 50
engine 4

track hill   length 450 fall 55 to lead
track lead   length 480 fall 10 brake 150 to north south
track north  length 320 fall 6  to coal inner
track inner  length 260 fall 6  to timber oil
track south  length 320 fall 6  to outer grain
track outer  length 260 fall 6  to steel milk

siding coal   length 1500 fall 3 brake 150
siding timber length 1400 fall 3 brake 150
siding oil    length 1400 fall 3 brake 150
siding steel  length 1400 fall 3 brake 150
siding milk   length 1400 fall 3 brake 150
siding grain  length 1500 fall 3 brake 150
