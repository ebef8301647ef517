# This looks like a good peal, and it comes round. But some of its rows are rung twice.
title: Cambridge Surprise Major, with a flaw
bells: 8
pattern: x38x14x1258x36x14x58x16x78,12
bob: 14

calls: 5(2M W 2H 2M H)
