# Charles Middleton's five-part, with its first part shortened by a Before.
title: Cambridge Surprise Major, by Middleton
bells: 8
pattern: x38x14x1258x36x14x58x16x78,12
bob: 14

calls: B 3H
calls: 4(2M 2W 3H)
