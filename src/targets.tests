// Mines with a delivery target or in need of one, and the reports that the owner expects for them.

pub const one_link = """
  portal p
  deliver 99%
  radio gas sends 2
  link p gas 90%
  """

pub const one_link_report = """
  Cycle: 4 slots (40ms), the shortest that these routes allow
  Max delay: 4 slots (40ms), from gas
  Min delivery: 99.000%, from gas

  slot  channel  sender>receiver
     0        0  gas>p
     1        0  gas>>p
     2        0  gas>p
     3        0  gas>>p

  radio  parent  hops  sends  carries  peak  buffer  max delay  tries  delivery
  gas    p          1      2        2     2       4          4      2   99.000%

  Simulated 100 cycles at 100% load, on loss-free links
  Packets: 200 made, 200 delivered, 0 dropped

  radio  made  delivered  max delay  peak  dropped here  retries
  gas     200        200          3     2             0        0

  """

pub const two_links = """
  portal p
  deliver 99%
  radio pump sends 1 buffer 1
  radio face sends 1
  link p pump face 90%
  """

pub const two_links_report = """
  Cycle: 9 slots (90ms), the shortest that these routes allow
  Max delay: 9 slots (90ms), from face
  Min delivery: 99.800%, from face

  slot  channel  sender>receiver
     0        0  pump>p
     1        0  pump>>p
     2        0  pump>>p
     3        0  face>pump
     4        0  face>>pump
     5        0  face>>pump
     6        0  pump>p
     7        0  pump>>p
     8        0  pump>>p

  radio  parent  hops  sends  carries  peak  buffer  max delay  tries  delivery
  pump   p          1      1        2     1       1          3      3   99.900%
  face   pump       2      1        1     1       4          9      3   99.800%

  Simulated 100 cycles at 100% load, on loss-free links
  Packets: 200 made, 200 delivered, 0 dropped

  radio  made  delivered  max delay  peak  dropped here  retries
  pump    100        100          1     1             0        0
  face    100        100          7     1             0        0

  """

pub const mixed_links = """
  portal p
  deliver 98%
  cycle 1s
  radio ramp sends 0
  radio drift sends 0
  radio face sends 1
  radio idle sends 0
  link p ramp 80%
  link ramp drift
  link drift face 95%
  link face idle 50%
  """

pub const mixed_links_report = """
  Cycle: 100 slots (1s), as the survey asks
  Max delay: 6 slots (60ms), from face
  Min delivery: 98.952%, from face

  slot  channel  sender>receiver
     0        0  face>drift
     1        0  face>>drift
     2        0  drift>ramp
     3        0  ramp>p
     4        0  ramp>>p
     5        0  ramp>>p

  radio  parent  hops  sends  carries  peak  buffer  max delay  tries  delivery
  ramp   p          1      0        1     1       4          -      3         -
  drift  ramp       2      0        1     1       4          -      1         -
  face   drift      3      1        1     1       4          6      2   98.952%
  idle   face       4      0        0     0       4          -      -         -

  Simulated 100 cycles at 100% load, on loss-free links
  Packets: 100 made, 100 delivered, 0 dropped

  radio  made  delivered  max delay  peak  dropped here  retries
  ramp      0          0          -     1             0        0
  drift     0          0          -     1             0        0
  face    100        100          4     1             0        0
  idle      0          0          -     0             0        0

  """

pub const perfect_detour = """
  portal p
  deliver 99.999%
  radio ramp sends 0
  radio face sends 1
  link p ramp face
  link p face 51%
  """

pub const perfect_detour_report = """
  Cycle: 2 slots (20ms), the shortest that these routes allow
  Max delay: 2 slots (20ms), from face
  Min delivery: 100.000%, from face

  slot  channel  sender>receiver
     0        0  face>ramp
     1        0  ramp>p

  radio  parent  hops  sends  carries  peak  buffer  max delay  tries  delivery
  ramp   p          1      0        1     1       4          -      1         -
  face   ramp       2      1        1     1       4          2      1  100.000%

  Simulated 100 cycles at 100% load, on loss-free links
  Packets: 100 made, 100 delivered, 0 dropped

  radio  made  delivered  max delay  peak  dropped here  retries
  ramp      0          0          -     1             0        0
  face    100        100          2     1             0        0

  """

pub const lossy_shortcut = """
  portal p
  deliver 99.5%
  radio ramp sends 0
  radio face sends 1
  link p ramp face 97%
  link p face 83%
  """

pub const lossy_shortcut_report = """
  Cycle: 3 slots (30ms), the shortest that these routes allow
  Max delay: 3 slots (30ms), from face
  Min delivery: 99.508%, from face

  slot  channel  sender>receiver
     0        0  face>p
     1        0  face>>p
     2        0  face>>p

  radio  parent  hops  sends  carries  peak  buffer  max delay  tries  delivery
  ramp   p          1      0        0     0       4          -      -         -
  face   p          1      1        1     1       4          3      3   99.508%

  Simulated 100 cycles at 100% load, on loss-free links
  Packets: 100 made, 100 delivered, 0 dropped

  radio  made  delivered  max delay  peak  dropped here  retries
  ramp      0          0          -     0             0        0
  face    100        100          1     1             0        0

  """

pub const no_target = """
  portal p
  cycle 2s
  radio a sends 0
  radio b sends 1
  radio idle sends 0
  link p a b 90%
  link b idle 50%
  """

pub const no_target_report = """
  Cycle: 200 slots (2s), as the survey asks
  Max delay: 2 slots (20ms), from b
  Warning: delays and peaks assume no losses, but 2 lossy links have no spares (add a deliver line)

  slot  channel  sender>receiver
     0        0  b>a
     1        0  a>p

  radio  parent  hops  sends  carries  peak  buffer  max delay
  a      p          1      0        1     1       4          -
  b      a          2      1        1     1       4          2
  idle   b          3      0        0     0       4          -

  Simulated 100 cycles at 100% load, on loss-free links
  Packets: 100 made, 100 delivered, 0 dropped

  radio  made  delivered  max delay  peak  dropped here  retries
  a         0          0          -     1             0        0
  b       100        100          2     1             0        0
  idle      0          0          -     0             0        0

  """
