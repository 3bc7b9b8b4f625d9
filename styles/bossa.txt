tempo 132
beats 4
steps 2

intro
rim      X. .x .. x. | .. x. .x ..
hat      xx xx xx xx | xx xx xx xx
harmony  x- -- -- -- | -- 12 34 56

main
kick     X. .x X. .x | X. .x X. .x
rim      X. .X .. X. | .. X. .X ..
hat      Xx xx Xx xx | Xx xx Xx xx
bass     1- -v v- -1 | 1- -5 5- -v
harmony  x- .x -. x- | -. x. .x -.

fill
kick     X. .x X. ..
rim      Xx .X .. ..
hat      xx xx .. ..
high_tom .. .. xX ..
low_tom  .. .. .. xX

ending
kick     X. .x X. .. | X. .. .. ..
rim      X. .X .. X. | .. .. .. ..
open_hat .. .. .. .. | x. .. .. ..
bass     8- -5 -- v- | 1- -- -- --
harmony  x- .x -. x. | x- -- -- --
