# A tunnel with a pump halfway along it, and a gas sensor at its face.
portal gate
radio ramp sends 0
radio pump sends 1
radio drift sends 0
radio face sends 1
link gate ramp pump drift
link drift face 90%
