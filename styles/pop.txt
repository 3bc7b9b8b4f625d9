tempo 112
beats 4
steps 4

intro
kick     X... .... x... .... | X... .... x... x...
snare    .... .... .... .... | .... x... ..x. xxXX
hat      x.x. x.x. x.x. x.x. | x.x. x.x. x... ....
bass     1--- ---- ---- --.. | 1--- ---- v--- v-..
harmony  1-2- 3-4- 5-4- 3-2- | 1-2- 3-4- x--- --..

main
kick     X... ..x. X... .... | X... ..x. X.x. ....
snare    .... X... .... X... | .... X... .... X..x
hat      X.x. X.x. X.x. X.x. | X.x. X.x. X.x. X...
open_hat .... .... .... .... | .... .... .... ..x.
bass     1--- -.1- 1--- -.v- | 1--- -.1- 5-8- -.5-
harmony  x--- -.x- ---. x--. | x--- -.x- ---. 3-2-

fill
kick     X... ..x. .... ....
snare    .... X..x Xx.. ....
hat      X.x. X... .... ....
high_tom .... .... ..Xx x...
low_tom  .... .... .... .xXX

ending
kick     X... ..X. .... X... | X... .... .... ....
snare    .... x... x.xx X.xx | .... .... .... ....
crash    .... .... .... .... | X... .... .... ....
bass     8--- -.5- ---. v--. | 1--- ---- ---- ----
harmony  x--- -.x- ---. x--. | x--- ---- ---- ----
