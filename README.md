# fit-offsets

Packs a graph of binary tables so that their 16-bit forward offsets all reach.
