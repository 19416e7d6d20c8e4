# The first wagon goes over the hill first. Friction is in thousandths of a wagon's weight.
hopper-1  to coal   length 100 friction 5.2
tank-1    to oil    length 110 friction 7.9
van-1     to grain  length 90  friction 4.3
bolster-1 to timber length 130 friction 8.8
flat-1    to steel  length 120 friction 6.1
rusty     to coal   length 80  friction 17.5
racer     to milk   length 100 friction 3.4
tank-2    to oil    length 110 friction 6.6
