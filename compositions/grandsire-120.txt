# All 120 orders of five bells, called lead by lead.
title: Grandsire Doubles
bells: 5
pattern: 3,1.5.1.5.1
bob: 3.1
single: 3.123

calls: 2(p b p b p s)
