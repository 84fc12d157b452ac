# A ramp with two galleries off it. Gas sensors at the faces and a pump report to the portal.
portal portal
channels 2
buffer 2

radio ramp1 sends 0
radio ramp2 sends 0
radio fork sends 0
radio north1 sends 0
radio north2 sends 0
radio north-face sends 1
radio south1 sends 0
radio pump sends 1
radio south2 sends 0
radio south-face sends 1

link portal ramp1 ramp2 fork
link fork north1 north2 north-face
link fork south1 pump south2
link south2 south-face 90%  # around a bend

interfere north1 south1  # across the junction
interfere portal ramp2   # the ramp is straight
