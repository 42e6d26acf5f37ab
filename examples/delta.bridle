# A five-point bridle. The nose leg and two side cords meet at the tow knot, and
# each side cord forks to two points on its wing. Lengths are in mm.
angle 80
line tow
mirror

allowance loop     45
allowance bowline  82.5

#       name    x     y     z
attach  nose    0    600     0
attach  wing  450    100   -40
attach  tail  150   -400     0
knot    tow     0    300  1200
knot    fork  150     75   590

leg  tow:loop   nose:bowline
leg  tow:loop   fork:loop
leg  fork:loop  wing:bowline
leg  fork:loop  tail:bowline
