Rate 20 from hub to 7 receivers, with 3 listed failures and 2 partial failures.
The stream goes in equal parts x1 to x4. LINK.N is a lane of a link, the size of one part.
Multipliers are hex bytes in GF(256) modulo 0x11d, + is XOR, and a failed link gives 0.
A round takes at most 17 hops.

Relay rules, the same in every case
  relay   load  lane     sends
  hub    10/10  in6.1    = x3
                in6.2    = x4
         20/20  in3.1    = x1 + 02*x3
                in3.2    = x2 + 02*x4
                in3.3    = x3
                in3.4    = x4
         20/20  in1.1    = x1 + x3
                in1.2    = x2 + x4
                in1.3    = x3
                in1.4    = x4
  s1     20/20  l1.1     = in1.1 + 02*l0.1
                l1.2     = in1.2 + 02*l0.2
                l1.3     = in1.3 + 02*l0.3
                l1.4     = in1.4 + 02*l0.4
         10/10  chord.1  = in1.1
                chord.2  = in1.2
  s6     20/20  l6.1     = in6.1 + chord.1
                l6.2     = in6.2 + chord.2
                l6.3     = chord.1 + l5.1
                l6.4     = chord.2 + l5.2
  s7     20/20  l7.1     = l6.1
                l7.2     = l6.2
                l7.3     = l6.3
                l7.4     = l6.4
  s0     20/20  l0.1     = l7.1
                l0.2     = l7.2
                l0.3     = l7.3
                l0.4     = l7.4
  s2     20/20  l2.1     = l1.1
                l2.2     = l1.2
                l2.3     = l1.3
                l2.4     = l1.4
  s3     20/20  l3.1     = in3.1 + 02*l2.1
                l3.2     = in3.2 + 02*l2.2
                l3.3     = in3.3 + 02*l2.3
                l3.4     = in3.4 + 02*l2.4
  s4     20/20  l4.1     = l3.1
                l4.2     = l3.2
                l4.3     = l3.3
                l4.4     = l3.4
  s5     10/20  l5.1     = l4.1
                l5.2     = l4.2

Decoding at s1
  cases 0-2, 4-5
    x1 = in1.1 + in1.3
    x2 = in1.2 + in1.4
    x3 = in1.3
    x4 = in1.4
  case 3
    x1 = 06*l0.1 + l0.3
    x2 = 06*l0.2 + l0.4
    x3 = l0.1
    x4 = l0.2

Decoding at s3
  cases 0-1, 3, 5
    x1 = in3.1 + 02*in3.3
    x2 = in3.2 + 02*in3.4
    x3 = in3.3
    x4 = in3.4
  case 2
    x1 = 0d*l2.1 + 03*l2.3
    x2 = 0d*l2.2 + 03*l2.4
    x3 = 04*l2.1 + l2.3
    x4 = 04*l2.2 + l2.4
  case 4
    x1 = l2.1 + ba*l2.3
    x2 = l2.2 + ba*l2.4
    x3 = 02*l2.1 + d3*l2.3
    x4 = 02*l2.2 + d3*l2.4

Decoding at s6
  cases 0, 4
    x1 = in6.1 + chord.1
    x2 = in6.2 + chord.2
    x3 = in6.1
    x4 = in6.2
  case 1
    x1 = f7*chord.1 + f4*l5.1
    x2 = f7*chord.2 + f4*l5.2
    x3 = f6*chord.1 + f4*l5.1
    x4 = f6*chord.2 + f4*l5.2
  case 2
    x1 = 03*in6.1 + 8e*l5.1
    x2 = 03*in6.2 + 8e*l5.2
    x3 = in6.1
    x4 = in6.2
  case 3
    x1 = 06*in6.1 + l5.1
    x2 = 06*in6.2 + l5.2
    x3 = in6.1
    x4 = in6.2
  case 5
    x1 = f7*in6.1 + f4*l5.1
    x2 = f7*in6.2 + f4*l5.2
    x3 = in6.1
    x4 = in6.2

Decoding at s0
  case 0
    x1 = l7.1
    x2 = l7.2
    x3 = 06*l7.1 + l7.3
    x4 = 06*l7.2 + l7.4
  case 1
    x1 = 03*l7.1 + f4*l7.3
    x2 = 03*l7.2 + f4*l7.4
    x3 = 02*l7.1 + f4*l7.3
    x4 = 02*l7.2 + f4*l7.4
  case 2
    x1 = 03*l7.1 + 8e*l7.3
    x2 = 03*l7.2 + 8e*l7.4
    x3 = l7.1
    x4 = l7.2
  case 3
    x1 = 06*l7.1 + l7.3
    x2 = 06*l7.2 + l7.4
    x3 = l7.1
    x4 = l7.2
  case 4
    x1 = l7.1
    x2 = l7.2
    x3 = f6*l7.1 + f4*l7.3
    x4 = f6*l7.2 + f4*l7.4
  case 5
    x1 = f7*l7.1 + f4*l7.3
    x2 = f7*l7.2 + f4*l7.4
    x3 = l7.1
    x4 = l7.2

Decoding at s7
  case 0
    x1 = l6.1
    x2 = l6.2
    x3 = 06*l6.1 + l6.3
    x4 = 06*l6.2 + l6.4
  case 1
    x1 = 03*l6.1 + f4*l6.3
    x2 = 03*l6.2 + f4*l6.4
    x3 = 02*l6.1 + f4*l6.3
    x4 = 02*l6.2 + f4*l6.4
  case 2
    x1 = 03*l6.1 + 8e*l6.3
    x2 = 03*l6.2 + 8e*l6.4
    x3 = l6.1
    x4 = l6.2
  case 3
    x1 = 06*l6.1 + l6.3
    x2 = 06*l6.2 + l6.4
    x3 = l6.1
    x4 = l6.2
  case 4
    x1 = l6.1
    x2 = l6.2
    x3 = f6*l6.1 + f4*l6.3
    x4 = f6*l6.2 + f4*l6.4
  case 5
    x1 = f7*l6.1 + f4*l6.3
    x2 = f7*l6.2 + f4*l6.4
    x3 = l6.1
    x4 = l6.2

Decoding at s2
  case 0
    x1 = ba*l1.1 + 9d*l1.3
    x2 = ba*l1.2 + 9d*l1.4
    x3 = d2*l1.1 + ba*l1.3
    x4 = d2*l1.2 + ba*l1.4
  case 1
    x1 = 26*l1.1 + ba*l1.3
    x2 = 26*l1.2 + ba*l1.4
    x3 = d2*l1.1 + ba*l1.3
    x4 = d2*l1.2 + ba*l1.4
  case 2
    x1 = 0d*l1.1 + 03*l1.3
    x2 = 0d*l1.2 + 03*l1.4
    x3 = 04*l1.1 + l1.3
    x4 = 04*l1.2 + l1.4
  case 3
    x1 = 03*l1.1 + 8e*l1.3
    x2 = 03*l1.2 + 8e*l1.4
    x3 = 8e*l1.1
    x4 = 8e*l1.2
  case 4
    x1 = l1.1 + ba*l1.3
    x2 = l1.2 + ba*l1.4
    x3 = 02*l1.1 + d3*l1.3
    x4 = 02*l1.2 + d3*l1.4
  case 5
    x1 = 07*l1.1 + l1.3
    x2 = 07*l1.2 + l1.4
    x3 = 02*l1.1 + f4*l1.3
    x4 = 02*l1.2 + f4*l1.4

Decoding at s5
  case 0
    x1 = ba*l4.1
    x2 = ba*l4.2
    x3 = 2a*l4.1 + ba*l4.3
    x4 = 2a*l4.2 + ba*l4.4
  case 1
    x1 = f0*l4.1 + a6*l4.3
    x2 = f0*l4.2 + a6*l4.4
    x3 = f3*l4.1 + 52*l4.3
    x4 = f3*l4.2 + 52*l4.4
  case 2
    x1 = 88*l4.1 + 8f*l4.3
    x2 = 88*l4.2 + 8f*l4.4
    x3 = 02*l4.1 + 8e*l4.3
    x4 = 02*l4.2 + 8e*l4.4
  case 3
    x1 = 19*l4.1 + 06*l4.3
    x2 = 19*l4.2 + 06*l4.4
    x3 = 04*l4.1 + l4.3
    x4 = 04*l4.2 + l4.4
  case 4
    x1 = 8e*l4.1 + 5d*l4.3
    x2 = 8e*l4.2 + 5d*l4.4
    x3 = l4.1 + e7*l4.3
    x4 = l4.2 + e7*l4.4
  case 5
    x1 = 56*l4.1 + a6*l4.3
    x2 = 56*l4.2 + a6*l4.4
    x3 = f7*l4.1 + f4*l4.3
    x4 = f7*l4.2 + f4*l4.4

Sample of 65,536 bytes, pushed through each case
  case  dark lanes  receivers exact  failure
     0           0              7/7  no failure
     1           2              7/7  fail in6
     2           6              7/7  fail in3 chord
     3           4              7/7  fail in1
     4           4              7/7  fail in3
     5           2              7/7  fail chord
