# The feed enters a one-way ring at two places, and either may fail. Every link of the ring would
# have to pass on what the one before it carries, so this is refused. With a capacity of 2 on the
# link ab, the second time around has a lane of its own.
source hub
rate 1
receiver a b c d

link to-a hub -> a 1
link to-c hub -> c 1
link ab   a   -> b 1
link bc   b   -> c 1
link cd   c   -> d 1
link da   d   -> a 1

fail to-a
fail to-c
