tempo 126
beats 4
steps 3

intro
rim      X.. ... X.. ... | X.. X.. X.. ...
snare    ... ... ... ... | ... ... ... xxX
bass     ... ... ... ... | ... ... v-- v-.

main
kick     X.. ... X.. ..x | X.. ... X.x ...
snare    ... X.. ... X.. | ... X.. ... X.x
hat      X.x X.x X.x X.x | X.x X.x X.x X..
bass     1-. 3-. 5-. 7-. | 8-. 7-. 5-. 3-v
harmony  x-. ..x --. ... | ..x ..x ... x-.

fill
kick     X.. ... ... ...
snare    ..x Xxx ... ...
high_tom ... ... Xxx ...
low_tom  ... ... ... XxX

ending
kick     X.. X.. X.. ..X | X.. ... ... ...
snare    ..x ..x xxx X.. | X.. ... ... ...
crash    ... ... ... ... | X.. ... ... ...
bass     8-8 7-7 5-5 3-v | 1-- --- --- ...
harmony  654 543 432 321 | x-- --- --- ...
