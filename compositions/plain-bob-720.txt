# All 720 orders of six bells.
title: Plain Bob Minor
bells: 6
pattern: x16x16x16,12
bob: 14
single: 1234

calls: 2(3(W H W) sH)
