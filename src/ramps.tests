// Mines with two ramps, and the reports that the owner expects for them.

// The tests add the links: `face` is at the foot of both ramps, and `pump` is beside east1.
pub const pump_and_face = """
  portal p
  channels 4
  radio east1 sends 0
  radio east2 sends 0
  radio west1 sends 0
  radio west2 sends 0
  radio pump sends 4
  radio face sends 4
  """

pub const pump_and_face_report = """
  Cycle: 8 slots (80ms), the shortest that these routes allow
  Max delay: 9 slots (90ms), from face

  slot  channel  sender>receiver
     0        0  west1>p pump>east1
     0        1  face>west2
     1        0  east1>p west2>west1
     2        0  west1>p pump>east1
     2        1  face>west2
     3        0  east1>p west2>west1
     4        0  west1>p pump>east1
     4        1  face>west2
     5        0  east1>p west2>west1
     6        0  west1>p pump>east1
     6        1  face>west2
     7        0  east1>p west2>west1

  radio  parent  hops  sends  carries  peak  buffer  max delay
  east1  p          1      0        4     1       4          -
  east2  east1      2      0        0     0       4          -
  west1  p          1      0        4     1       4          -
  west2  west1      2      0        4     1       4          -
  pump   east1      2      4        4     4       4          8
  face   west2      3      4        4     4       4          9

  Simulated 100 cycles at 100% load, on loss-free links
  Packets: 800 made, 800 delivered, 0 dropped

  radio  made  delivered  max delay  peak  dropped here  retries
  east1     0          0          -     1             0        0
  east2     0          0          -     0             0        0
  west1     0          0          -     1             0        0
  west2     0          0          -     1             0        0
  pump    400        400          8     4             0        0
  face    400        400          9     4             0        0

  """

// With `cycle 100ms`.
pub const set_cycle_report = """
  Cycle: 10 slots (100ms), as the survey asks
  Max delay: 9 slots (90ms), from face

  slot  channel  sender>receiver
     0        0  pump>east1 face>west2
     1        0  east1>p west2>west1
     2        0  west1>p pump>east1
     2        1  face>west2
     3        0  east1>p west2>west1
     4        0  west1>p pump>east1
     4        1  face>west2
     5        0  east1>p west2>west1
     6        0  west1>p pump>east1
     6        1  face>west2
     7        0  east1>p west2>west1
     8        0  west1>p

  radio  parent  hops  sends  carries  peak  buffer  max delay
  east1  p          1      0        4     1       4          -
  east2  east1      2      0        0     0       4          -
  west1  p          1      0        4     1       4          -
  west2  west1      2      0        4     1       4          -
  pump   east1      2      4        4     4       4          8
  face   west2      3      4        4     4       4          9

  Simulated 100 cycles at 100% load, on loss-free links
  Packets: 800 made, 800 delivered, 0 dropped

  radio  made  delivered  max delay  peak  dropped here  retries
  east1     0          0          -     1             0        0
  east2     0          0          -     0             0        0
  west1     0          0          -     1             0        0
  west2     0          0          -     1             0        0
  pump    400        400          8     4             0        0
  face    400        400          9     4             0        0

  """

// With a link that loses 1% between `face` and west2.
pub const lossy_west_report = """
  Cycle: 16 slots (160ms), the shortest that these routes allow
  Max delay: 16 slots (160ms), from pump

  slot  channel  sender>receiver
     0        0  pump>east1 face>east2
     1        0  east1>p
     1        1  face>east2
     2        0  east2>east1
     3        0  east1>p
     3        1  face>east2
     4        0  east2>east1
     5        0  east1>p
     5        1  face>east2
     6        0  pump>east1
     7        0  east1>p
     8        0  pump>east1
     9        0  east1>p
    10        0  east2>east1
    11        0  east1>p
    12        0  east2>east1
    13        0  east1>p
    14        0  pump>east1
    15        0  east1>p

  radio  parent  hops  sends  carries  peak  buffer  max delay
  east1  p          1      0        8     1       4          -
  east2  east1      2      0        4     2       4          -
  west1  p          1      0        0     0       4          -
  west2  west1      2      0        0     0       4          -
  pump   east1      2      4        4     4       4         16
  face   east2      3      4        4     4       4         14

  Simulated 100 cycles at 100% load, on loss-free links
  Packets: 800 made, 800 delivered, 0 dropped

  radio  made  delivered  max delay  peak  dropped here  retries
  east1     0          0          -     1             0        0
  east2     0          0          -     2             0        0
  west1     0          0          -     0             0        0
  west2     0          0          -     0             0        0
  pump    400        400         16     4             0        0
  face    400        400         14     4             0        0

  """

// The west ramp looks idle from `face`, but is the busier one at the portal.
pub const busy_top = """
  portal p
  channels 4
  radio east1 sends 0
  radio east2 sends 1
  radio west1 sends 0
  radio west2 sends 0
  radio pump sends 3
  radio face sends 2
  link p east1 east2 face
  link p west1 west2 face
  link west1 pump
  """

pub const busy_top_report = """
  Cycle: 6 slots (60ms), the shortest that these routes allow
  Max delay: 7 slots (70ms), from face

  slot  channel  sender>receiver
     0        0  east1>p pump>west1
     0        1  face>east2
     1        0  west1>p east2>east1
     2        0  east1>p pump>west1
     2        1  face>east2
     3        0  west1>p east2>east1
     4        0  east1>p pump>west1
     5        0  east2>east1 west1>p

  radio  parent  hops  sends  carries  peak  buffer  max delay
  east1  p          1      0        3     1       4          -
  east2  east1      2      1        3     2       4          3
  west1  p          1      0        3     1       4          -
  west2  west1      2      0        0     0       4          -
  pump   west1      2      3        3     3       4          6
  face   east2      3      2        2     2       4          7

  Simulated 100 cycles at 100% load, on loss-free links
  Packets: 600 made, 600 delivered, 0 dropped

  radio  made  delivered  max delay  peak  dropped here  retries
  east1     0          0          -     1             0        0
  east2   100        100          3     2             0        0
  west1     0          0          -     1             0        0
  west2     0          0          -     0             0        0
  pump    300        300          6     3             0        0
  face    200        200          7     2             0        0

  """

// `upper` has to leave the west ramp to `lower`.
pub const two_faces = """
  portal p
  channels 4
  radio east1 sends 0
  radio east2 sends 0
  radio east3 sends 0
  radio west1 sends 0
  radio west2 sends 0
  radio west3 sends 0
  radio pump sends 1
  radio upper sends 1
  radio lower sends 2
  link p east1 east2 east3 lower
  link p west1 west2 west3 lower
  link west2 upper east2
  link east1 pump
  """

pub const two_faces_report = """
  Cycle: 4 slots (40ms), the shortest that these routes allow
  Max delay: 6 slots (60ms), from lower

  slot  channel  sender>receiver
     0        0  east1>p west2>west1
     0        1  lower>west3 upper>east2
     1        0  west1>p pump>east1
     1        1  west3>west2
     2        0  west2>west1 east1>p
     2        1  lower>west3
     3        0  east2>east1 west1>p
     3        1  west3>west2

  radio  parent  hops  sends  carries  peak  buffer  max delay
  east1  p          1      0        2     1       4          -
  east2  east1      2      0        1     1       4          -
  east3  east2      3      0        0     0       4          -
  west1  p          1      0        2     1       4          -
  west2  west1      2      0        2     1       4          -
  west3  west2      3      0        2     1       4          -
  pump   east1      2      1        1     1       4          3
  upper  east2      3      1        1     1       4          5
  lower  west3      4      2        2     2       4          6

  Simulated 100 cycles at 100% load, on loss-free links
  Packets: 400 made, 400 delivered, 0 dropped

  radio  made  delivered  max delay  peak  dropped here  retries
  east1     0          0          -     1             0        0
  east2     0          0          -     1             0        0
  east3     0          0          -     0             0        0
  west1     0          0          -     1             0        0
  west2     0          0          -     1             0        0
  west3     0          0          -     1             0        0
  pump    100        100          3     1             0        0
  upper   100        100          5     1             0        0
  lower   200        200          6     2             0        0

  """

pub const better_links = """
  portal p
  deliver 99%
  tries 3
  radio a sends 0
  radio b sends 0
  radio c sends 1
  link p a c 79%
  link p b c 89%
  """

pub const better_links_report = """
  Cycle: 6 slots (60ms), the shortest that these routes allow
  Max delay: 6 slots (60ms), from c
  Min delivery: 99.733%, from c

  slot  channel  sender>receiver
     0        0  c>b
     1        0  c>>b
     2        0  c>>b
     3        0  b>p
     4        0  b>>p
     5        0  b>>p

  radio  parent  hops  sends  carries  peak  buffer  max delay  tries  delivery
  a      p          1      0        0     0       4          -      -         -
  b      p          1      0        1     1       4          -      3         -
  c      b          2      1        1     1       4          6      3   99.733%

  Simulated 100 cycles at 100% load, on loss-free links
  Packets: 100 made, 100 delivered, 0 dropped

  radio  made  delivered  max delay  peak  dropped here  retries
  a         0          0          -     0             0        0
  b         0          0          -     1             0        0
  c       100        100          4     1             0        0

  """

pub const better_in_all = """
  portal p
  deliver 99%
  radio a sends 0
  radio b sends 0
  radio c sends 1
  link p a 79%
  link a c 89%
  link p b 86%
  link b c 85%
  """

pub const better_in_all_report = """
  Cycle: 6 slots (60ms), the shortest that these routes allow
  Max delay: 6 slots (60ms), from c
  Min delivery: 99.389%, from c

  slot  channel  sender>receiver
     0        0  c>b
     1        0  c>>b
     2        0  c>>b
     3        0  b>p
     4        0  b>>p
     5        0  b>>p

  radio  parent  hops  sends  carries  peak  buffer  max delay  tries  delivery
  a      p          1      0        0     0       4          -      -         -
  b      p          1      0        1     1       4          -      3         -
  c      b          2      1        1     1       4          6      3   99.389%

  Simulated 100 cycles at 100% load, on loss-free links
  Packets: 100 made, 100 delivered, 0 dropped

  radio  made  delivered  max delay  peak  dropped here  retries
  a         0          0          -     0             0        0
  b         0          0          -     1             0        0
  c       100        100          4     1             0        0

  """
