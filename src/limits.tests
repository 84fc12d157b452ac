// Mines with a limit on tries, and the reports that the owner expects for them.

pub const one_link_cut = """
  portal p
  deliver 98%
  tries 2
  radio ramp sends 0
  radio face sends 1
  link p ramp 95%
  link ramp face 88%
  """

pub const one_link_cut_report = """
  Cycle: 4 slots (40ms), the shortest that these routes allow
  Max delay: 4 slots (40ms), from face
  Min delivery: 98.313%, from face

  slot  channel  sender>receiver
     0        0  face>ramp
     1        0  face>>ramp
     2        0  ramp>p
     3        0  ramp>>p

  radio  parent  hops  sends  carries  peak  buffer  max delay  tries  delivery
  ramp   p          1      0        1     1       4          -      2         -
  face   ramp       2      1        1     1       4          4      2   98.313%

  Simulated 100 cycles at 100% load, on loss-free links
  Packets: 100 made, 100 delivered, 0 dropped

  radio  made  delivered  max delay  peak  dropped here  retries
  ramp      0          0          -     1             0        0
  face    100        100          3     1             0        0

  """

pub const nothing_cut = """
  portal p
  deliver 98%
  tries 3
  radio ramp sends 0
  radio face sends 1
  link p ramp 95%
  link ramp face 88%
  """

pub const nothing_cut_report = """
  Cycle: 5 slots (50ms), the shortest that these routes allow
  Max delay: 5 slots (50ms), from face
  Min delivery: 99.577%, from face

  slot  channel  sender>receiver
     0        0  face>ramp
     1        0  face>>ramp
     2        0  face>>ramp
     3        0  ramp>p
     4        0  ramp>>p

  radio  parent  hops  sends  carries  peak  buffer  max delay  tries  delivery
  ramp   p          1      0        1     1       4          -      2         -
  face   ramp       2      1        1     1       4          5      3   99.577%

  Simulated 100 cycles at 100% load, on loss-free links
  Packets: 100 made, 100 delivered, 0 dropped

  radio  made  delivered  max delay  peak  dropped here  retries
  ramp      0          0          -     1             0        0
  face    100        100          4     1             0        0

  """

pub const no_spares = """
  tries 1
  portal p
  deliver 90%
  radio ramp sends 0
  radio face sends 1
  link p ramp 93%
  link ramp face 99%
  """

pub const no_spares_report = """
  Cycle: 2 slots (20ms), the shortest that these routes allow
  Max delay: 2 slots (20ms), from face
  Min delivery: 92.070%, from face

  slot  channel  sender>receiver
     0        0  face>ramp
     1        0  ramp>p

  radio  parent  hops  sends  carries  peak  buffer  max delay  tries  delivery
  ramp   p          1      0        1     1       4          -      1         -
  face   ramp       2      1        1     1       4          2      1   92.070%

  Simulated 100 cycles at 100% load, on loss-free links
  Packets: 100 made, 100 delivered, 0 dropped

  radio  made  delivered  max delay  peak  dropped here  retries
  ramp      0          0          -     1             0        0
  face    100        100          2     1             0        0

  """

pub const set_cycle = """
  portal p
  deliver 98%
  tries 2
  cycle 60ms
  radio pump sends 1 buffer 1
  radio face sends 1
  link p pump 88%
  link pump face 95%
  """

pub const set_cycle_report = """
  Cycle: 6 slots (60ms), as the survey asks
  Max delay: 6 slots (60ms), from face
  Min delivery: 98.313%, from face

  slot  channel  sender>receiver
     0        0  pump>p
     1        0  pump>>p
     2        0  face>pump
     3        0  face>>pump
     4        0  pump>p
     5        0  pump>>p

  radio  parent  hops  sends  carries  peak  buffer  max delay  tries  delivery
  pump   p          1      1        2     1       1          2      2   98.560%
  face   pump       2      1        1     1       4          6      2   98.313%

  Simulated 100 cycles at 100% load, on loss-free links
  Packets: 200 made, 200 delivered, 0 dropped

  radio  made  delivered  max delay  peak  dropped here  retries
  pump    100        100          1     1             0        0
  face    100        100          5     1             0        0

  """

pub const costly_shortcut = """
  portal p
  deliver 99%
  tries 2
  radio ramp sends 0
  radio face sends 1
  link p face 50%
  link p ramp face 95%
  """

pub const costly_shortcut_report = """
  Cycle: 4 slots (40ms), the shortest that these routes allow
  Max delay: 4 slots (40ms), from face
  Min delivery: 99.500%, from face

  slot  channel  sender>receiver
     0        0  face>ramp
     1        0  face>>ramp
     2        0  ramp>p
     3        0  ramp>>p

  radio  parent  hops  sends  carries  peak  buffer  max delay  tries  delivery
  ramp   p          1      0        1     1       4          -      2         -
  face   ramp       2      1        1     1       4          4      2   99.500%

  Simulated 100 cycles at 100% load, on loss-free links
  Packets: 100 made, 100 delivered, 0 dropped

  radio  made  delivered  max delay  peak  dropped here  retries
  ramp      0          0          -     1             0        0
  face    100        100          3     1             0        0

  """

pub const no_target = """
  portal p
  tries 2
  radio gas sends 1
  link p gas 50%
  """

pub const no_target_report = """
  Cycle: 1 slot (10ms), the shortest that these routes allow
  Max delay: 1 slot (10ms), from gas
  Warning: delays and peaks assume no losses, but 1 lossy link has no spares (add a deliver line)

  slot  channel  sender>receiver
     0        0  gas>p

  radio  parent  hops  sends  carries  peak  buffer  max delay
  gas    p          1      1        1     1       4          1

  Simulated 100 cycles at 100% load, on loss-free links
  Packets: 100 made, 100 delivered, 0 dropped

  radio  made  delivered  max delay  peak  dropped here  retries
  gas     100        100          1     1             0        0

  """

pub const weak_link = """
  portal p
  deliver 99%
  tries 3
  radio a sends 0
  radio b sends 1
  link p b 75%
  link p a
  """

pub const weak_link_and_short_cycle = """
  portal p
  deliver 99%
  tries 3
  cycle 10ms
  radio a sends 1
  radio b sends 1
  link p a 93%
  link a b 75%
  """

pub const three_weak_links = """
  portal p
  deliver 99%
  tries 1
  radio first sends 1
  radio second sends 1
  radio third sends 1
  radio idle sends 0
  link p first 95%
  link p third 90%
  link p second 90%
  link p idle 50%
  """

pub const one_cut_one_raised = """
  portal p
  deliver 99%
  tries 3
  radio a sends 0
  radio b sends 1
  link p a 93%
  link a b 80%
  """

pub const one_cut_one_raised_report = """
  Cycle: 6 slots (60ms), the shortest that these routes allow
  Max delay: 6 slots (60ms), from b
  Min delivery: 99.165%, from b

  slot  channel  sender>receiver
     0        0  b>a
     1        0  b>>a
     2        0  b>>a
     3        0  a>p
     4        0  a>>p
     5        0  a>>p

  radio  parent  hops  sends  carries  peak  buffer  max delay  tries  delivery
  a      p          1      0        1     1       4          -      3         -
  b      a          2      1        1     1       4          6      3   99.165%

  Simulated 100 cycles at 100% load, on loss-free links
  Packets: 100 made, 100 delivered, 0 dropped

  radio  made  delivered  max delay  peak  dropped here  retries
  a         0          0          -     1             0        0
  b       100        100          4     1             0        0

  """

pub const perfect_link_between = """
  portal p
  deliver 99%
  tries 3
  radio a sends 0
  radio b sends 0
  radio c sends 1
  link p a 93%
  link a b
  link b c 80%
  """

pub const perfect_link_between_report = """
  Cycle: 7 slots (70ms), the shortest that these routes allow
  Max delay: 7 slots (70ms), from c
  Min delivery: 99.165%, from c

  slot  channel  sender>receiver
     0        0  c>b
     1        0  c>>b
     2        0  c>>b
     3        0  b>a
     4        0  a>p
     5        0  a>>p
     6        0  a>>p

  radio  parent  hops  sends  carries  peak  buffer  max delay  tries  delivery
  a      p          1      0        1     1       4          -      3         -
  b      a          2      0        1     1       4          -      1         -
  c      b          3      1        1     1       4          7      3   99.165%

  Simulated 100 cycles at 100% load, on loss-free links
  Packets: 100 made, 100 delivered, 0 dropped

  radio  made  delivered  max delay  peak  dropped here  retries
  a         0          0          -     1             0        0
  b         0          0          -     1             0        0
  c       100        100          5     1             0        0

  """
