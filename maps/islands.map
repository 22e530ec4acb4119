# A 20 Gbit/s feed from the mainland to two islands, over cables of 10 Gbit/s.
source mainland
rate 20
receiver skye lewis

link north   mainland -> cape  10
link middle  mainland -> reef  10
link south   mainland -> point 10
link sound   cape     -> skye  10
link minch   point    -> lewis 10
link reef-s  reef     -> skye  10
link reef-l  reef     -> lewis 10
link cape-r  cape     -> rock  10
link point-r point    -> rock  10
link deep    rock     -> buoy  10
link buoy-s  buoy     -> skye  10
link buoy-l  buoy     -> lewis 10

fail north
fail middle
fail south
fail deep
fail sound minch  # These two share a trench.
