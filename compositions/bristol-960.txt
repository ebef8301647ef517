# A short touch on twelve bells, of which the last three are written 0, E and T.
title: Bristol Surprise Maximus
bells: 12
pattern: x5Tx14.5Tx5T.36.14x7T.58.16x9T.70.18x18.9Tx18x1T,1T
bob: 14

calls: 2(M W H)
