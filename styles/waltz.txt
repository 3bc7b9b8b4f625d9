tempo 144
beats 3
steps 2

intro
hat      x. .. .. | x. x. x.
bass     1- -- -- | v- -- -.
harmony  12 34 56 | 5- 4- 3-

main
kick     X. .. .. | x. .. .. | X. .. .. | x. .. ..
rim      .. x. x. | .. x. x. | .. x. x. | .. xx x.
hat      .. x. x. | .. x. x. | .. x. x. | .. x. x.
bass     1- -. .. | v- -. .. | 1- -. .. | v- -. 3-
harmony  .. x. x. | .. x. x. | .. x. x. | .. x- -.

fill
kick     X. .. ..
snare    .x Xx ..
high_tom .. .. X.
low_tom  .. .. .X

ending
kick     X. .. .. | X. .. .. | .. .. ..
snare    .. x. xx | .. .. .. | .. .. ..
crash    .. .. .. | x. .. .. | .. .. ..
bass     8- 5- 3- | 1- -- -- | -- -- --
harmony  65 43 21 | x- -- -- | -- -- --
