# A rokkaku's four-point bridle. The program places its two yoke knots.
angle 80
line tow
mirror

allowance loop 50

attach  upper  350   500     0
attach  lower  350  -500     0
knot    tow      0   450  2000
place   top     1200  spine
place   bottom  1300  spine

leg  tow:loop     top:loop
leg  tow:loop     bottom:loop
leg  top:loop     upper:loop
leg  bottom:loop  lower:loop
