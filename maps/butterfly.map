# The classic butterfly. Both receivers need two units, and their paths share the link "strait".
source hub
rate 2
receiver west east

link hub-north   hub   -> north 1
link hub-south   hub   -> south 1
link north-west  north -> west  1
link south-east  south -> east  1
link north-reef  north -> reef  1
link south-reef  south -> reef  1
link strait      reef  -> rock  1
link rock-west   rock  -> west  1
link rock-east   rock  -> east  1
