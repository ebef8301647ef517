# Two methods of different lengths. Press w to see that every bell rings all of both.
title: Spliced Plain and Little Bob Minor
bells: 6
method P Plain Bob: x16x16x16,12
method L Little Bob: x16x14,12
bob: 14

leads: 5(P Lb)
