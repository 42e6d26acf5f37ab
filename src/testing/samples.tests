// Plans that several files of tests use, and the lists that they get.

pub const two_legs = """
  angle 90
  line tow
  allowance loop 50
  attach nose 0 300 0
  attach tail 0 -300 0
  knot tow 0 0 400
  leg tow:loop nose:loop
  leg tail:loop tow:loop
  """

pub const two_legs_list = """
  Cutting list for a flying angle of 90 degrees, in mm

  From  To      Cut   Span  First end   Second end   Pull
  tow   nose  600.0  500.0  +50.0 loop  +50.0 loop  62.5%
  tail  tow   600.0  500.0  +50.0 loop  +50.0 loop  62.5%

  2 legs, 1200.0 mm of cord in all

  """

// Every triangle in it has sides of 3, 4 and 5.
pub const two_levels = """
  angle 90
  line tow
  allowance loop 40
  allowance bowline 75.5
  knot tow 0 0 1000
  knot fork 0 300 600
  attach tail 0 -400 700
  attach left -375 600 200
  attach right 375 600 200
  leg tow:loop fork:loop
  leg tow:loop tail:bowline
  leg fork:loop left:bowline
  leg right:bowline fork:loop
  """

pub const two_levels_list = """
  Cutting list for a flying angle of 90 degrees, in mm

  From   To      Cut   Span  First end      Second end      Pull
  tow    fork  580.0  500.0  +40.0 loop     +40.0 loop     80.0%
  tow    tail  615.5  500.0  +40.0 loop     +75.5 bowline  60.0%
  fork   left  740.5  625.0  +40.0 loop     +75.5 bowline  50.0%
  right  fork  740.5  625.0  +75.5 bowline  +40.0 loop     50.0%

  4 legs, 2676.5 mm of cord in all

  """

pub const rokkaku = """
  angle 80
  line tow
  mirror
  allowance loop 50
  attach upper 350 500 0
  attach lower 350 -500 0
  knot tow 0 450 2000
  place top 1200 spine
  place bottom 1300 spine
  leg tow:loop top:loop
  leg tow:loop bottom:loop
  leg top:loop upper:loop
  leg bottom:loop lower:loop
  """

pub const rokkaku_list = """
  Cutting list for a flying angle of 80 degrees, in mm

  From    To         Cut    Span  First end   Second end   Pull
  tow     top     1300.0  1200.0  +50.0 loop  +50.0 loop  58.8%
  tow     bottom  1400.0  1300.0  +50.0 loop  +50.0 loop  43.9%
  top     upper    973.8   873.8  +50.0 loop  +50.0 loop  32.1%
  top     upper'   973.8   873.8  +50.0 loop  +50.0 loop  32.1%
  bottom  lower   1078.9   978.9  +50.0 loop  +50.0 loop  23.5%
  bottom  lower'  1078.9   978.9  +50.0 loop  +50.0 loop  23.5%

  6 legs, 6805.4 mm of cord in all

  knot top 0.000 479.991 800.375
  knot bottom 0.000 -107.774 825.739

  """

pub const delta = """
  angle 80
  line tow
  mirror
  allowance loop 45
  allowance bowline 82.5
  attach nose 0 600 0
  attach wing 450 100 -40
  attach tail 150 -400 0
  load nose 3
  load wing 2
  place fork 650
  place tow 1200
  leg tow:loop nose:bowline
  leg tow:loop fork:loop
  leg fork:loop wing:bowline
  leg fork:loop tail:bowline
  """

pub const delta_list = """
  Cutting list for a flying angle of 80 degrees, in mm

  From   To        Cut    Span  First end   Second end      Pull
  tow    nose   1315.2  1187.7  +45.0 loop  +82.5 bowline  33.0%
  tow    fork    740.0   650.0  +45.0 loop  +45.0 loop     36.5%
  tow    fork'   740.0   650.0  +45.0 loop  +45.0 loop     36.5%
  fork   wing    803.7   676.2  +45.0 loop  +82.5 bowline  24.8%
  fork'  wing'   803.7   676.2  +45.0 loop  +82.5 bowline  24.8%
  fork   tail    924.0   796.5  +45.0 loop  +82.5 bowline  14.6%
  fork'  tail'   924.0   796.5  +45.0 loop  +82.5 bowline  14.6%

  7 legs, 6250.6 mm of cord in all

  knot fork 173.186 150.865 574.833
  knot tow 0.000 363.933 1163.992

  """

pub const ladder = """
  angle 90
  line tow
  allowance k 20
  attach a 0 400 0
  attach b 0 100 0
  attach c 0 -200 0
  attach d 0 -500 0
  load a 3
  place rear 350
  place mid 700
  place tow 1500
  leg tow:k a:k
  leg tow:k mid:k
  leg b:k mid:k
  leg mid:k rear:k
  leg rear:k c:k
  leg rear:k d:k
  """

pub const ladder_list = """
  Cutting list for a flying angle of 90 degrees, in mm

  From  To       Cut    Span  First end  Second end   Pull
  tow   a     1569.7  1529.7  +20.0 k    +20.0 k     51.0%
  tow   mid    740.0   700.0  +20.0 k    +20.0 k     51.0%
  b     mid    865.1   825.1  +20.0 k    +20.0 k     16.9%
  mid   rear   390.0   350.0  +20.0 k    +20.0 k     35.7%
  rear  c      528.3   488.3  +20.0 k    +20.0 k     16.7%
  rear  d      632.2   592.2  +20.0 k    +20.0 k     20.3%

  6 legs, 4725.3 mm of cord in all

  knot rear 0.000 -162.853 486.896
  knot mid 0.000 -37.281 813.594
  knot tow 0.000 100.000 1500.000

  """

pub const yoke = """
  angle 90
  line tow
  allowance k 10
  attach a 0 600 0
  attach b 300 -300 0
  attach c -300 -300 0
  load b 2
  load c 2
  knot yoke 0 -200 300
  place tow 540
  leg tow:k a:k
  leg tow:k yoke:k
  leg yoke:k b:k
  leg yoke:k c:k
  """

pub const yoke_list = """
  Cutting list for a flying angle of 90 degrees, in mm

  From  To       Cut    Span  First end  Second end   Pull
  tow   a     1029.0  1009.0  +10.0 k    +10.0 k     37.4%
  tow   yoke   526.0   506.0  +10.0 k    +10.0 k     75.0%
  yoke  b      455.9   435.9  +10.0 k    +10.0 k     51.7%
  yoke  c      455.9   435.9  +10.0 k    +10.0 k     51.7%

  4 legs, 2466.8 mm of cord in all

  knot tow 0.000 -40.000 780.000

  """

// The plans that have placed knots, each with its list.
pub const placed_plans: List<(Text, Text)> = [
  (rokkaku, rokkaku_list),
  (delta, delta_list),
  (ladder, ladder_list),
  (yoke, yoke_list),
]
