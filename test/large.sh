#!/bin/sh
# Plans mines far larger than real ones with the built program, $PROGRAM.
set -eu

expect_text() {
  grep -qF -- "$1" out || { echo "expected '$1', but got: $(grep '^[A-Z]' out)"; exit 1; }
}

expect_refusal() {
  code=0
  "$PROGRAM" "$1" --cycles 1 > out 2>&1 || code=$?
  [ "$code" = 1 ] || { echo "$1: expected exit code 1, but got $code"; exit 1; }
  expect_text "$2"
}

# 10,000 sensors, in tunnels of 20 that each branch from the middle of an earlier one.
awk 'BEGIN {
  print "portal r0\nchannels 2\nbuffer 2"
  for (i = 1; i <= 10000; i++) {
    parent = (i % 20 == 1 && i > 1) ? int((i - 21) / 40) * 20 + 10 : i - 1
    print "radio r" i " sends 1\nlink r" parent " r" i
  }
}' > branches
"$PROGRAM" branches > out
expect_text 'Cycle: 19,999 slots'
expect_text 'Packets: 1000000 made, 1000000 delivered, 0 dropped'

# One sensor, 5,000 hops away. Its readings never wait, though the cycle has only two slots.
awk 'BEGIN {
  print "portal r0\nchannels 2\nbuffer 1"
  for (i = 1; i <= 5000; i++) print "radio r" i " sends " (i == 5000) "\nlink r" (i - 1) " r" i
}' > tunnel
"$PROGRAM" tunnel > out
expect_text 'Cycle: 2 slots'
expect_text 'Max delay: 5,000 slots'
expect_text 'Packets: 100 made, 100 delivered, 0 dropped'

# Two ramps of 5,000 relays, with crosscuts both ways at every level, so that nearly every radio has a
# choice. The 50 sensors are all on the east ramp, which would take 98 slots by itself.
awk 'BEGIN {
  print "portal p\nchannels 4\nlink e1 p w1"
  for (i = 1; i <= 5000; i++) {
    print "radio e" i " sends " (i % 100 == 0) "\nradio w" i " sends 0"
    if (i > 1) print "link e" (i - 1) " e" i " w" (i - 1) " w" i " e" (i - 1)
  }
}' > ramps
"$PROGRAM" ramps > out
expect_text 'Cycle: 51 slots'
expect_text 'Packets: 5000 made, 5000 delivered, 0 dropped'

# The largest table that's allowed, which has exactly 10,000,000 transmissions.
printf 'portal p\nradio a sends 0\nradio b sends 5000000 buffer 5000000\nlink p a b\n' > full
"$PROGRAM" full --cycles 1 | grep '^[A-Z]' > out
expect_text 'Cycle: 10,000,000 slots'
expect_text 'Packets: 5000000 made, 5000000 delivered, 0 dropped'

# The 10,000 sensors again, on links of 95%. Those near the portal get four tries.
{ sed '/^link/s/$/ 95%/' branches; echo 'deliver 99%'; } > lossy
"$PROGRAM" lossy | grep '^[A-Z]' > out
expect_text 'Cycle: 79,996 slots'
expect_text 'Min delivery: 99.831%, from r1280'

# The largest table again, in which half of the transmissions are spares.
printf 'portal p\ndeliver 99%%\nradio a sends 5000000 buffer 5000000\nlink p a 90%%\n' > spares
"$PROGRAM" spares --cycles 1 | grep '^[A-Z]' > out
expect_text 'Cycle: 10,000,000 slots'
expect_text 'Min delivery: 99.000%, from a'

# The 10,000 sensors at a target that three tries just meet, though some links would get four.
{ sed '/^deliver/s/99/98.757/' lossy; echo 'tries 3'; } > limited
"$PROGRAM" limited --cycles 1 | grep '^[A-Z]' > out
expect_text 'Cycle: 59,997 slots'
expect_text 'Min delivery: 98.757%, from r5120'

# At 99%, three are too few for the longest routes.
{ cat lossy; echo 'tries 3'; } > limited
expect_refusal limited 'within 3 tries on these routes: min delivery would be 98.757%, from r5120'

# A table of 12,500,000 transmissions, which the limit cuts to the largest that's allowed.
printf 'portal p\ndeliver 98%%\ntries 2\nradio a sends 0\nradio b sends 2500000 buffer 2500000\n' > cut
printf 'link p a 95%%\nlink a b 88%%\n' >> cut
"$PROGRAM" cut --cycles 1 | grep '^[A-Z]' > out
expect_text 'Cycle: 10,000,000 slots'
expect_text 'Min delivery: 98.313%, from b'

# The two ramps again, with links from 79% to 89%, so that their losses settle many ties. The long
# cycle saves a minute of searching for a short one.
awk 'BEGIN { print "deliver 99%\ncycle 1h"; x = 4 }
  /^link/ {
    for (i = 2; i < NF; i++) { x = x * 75 % 65537; print "link", $i, $(i + 1), 79 + x % 11 "%" }
  }
  !/^link/' ramps > uneven
"$PROGRAM" uneven --cycles 1 | grep '^[A-Z]' > out
expect_text 'Min delivery: 99.504%, from e5000'

# The 10,000 sensors on links of 95%, with no target.
grep -v '^deliver' lossy | "$PROGRAM" --cycles 1 | grep '^[A-Z]' > out
expect_text 'but 10,000 lossy links have no spares'

# With the target, they accept the cycle that was found for them above, and none shorter.
{ cat lossy; echo 'cycle 799960ms'; } | "$PROGRAM" --cycles 1 | grep '^[A-Z]' > out
expect_text 'Cycle: 79,996 slots'
{ cat lossy; echo 'cycle 799950ms'; } > short
expect_refusal short 'the shortest that was found has 79,996 slots'

# A tunnel of 100 radios in thin rock, whose bound is so low that hundreds of lengths are tried.
# Bisecting finds 425 slots.
awk 'BEGIN {
  print "portal r0\ndeliver 99%\nbuffer 16"; x = 4
  for (i = 1; i <= 100; i++) {
    x = x * 75 % 65537
    print "radio r" i " sends " (i % 40 == 20) "\nlink r" (i - 1) " r" i " " 70 + x % 30 "%"
    for (j = 0; j < i - 1; j++) { x = x * 75 % 65537; if (x % 2) print "interfere r" j " r" i }
  }
}' > thin
"$PROGRAM" thin --cycles 1 | grep '^[A-Z]' > out
expect_text 'Cycle: 418 slots'
