KIPEPEO-1
1 99001U 26001A   27006.53412763  .00002000  00000+0  45000-3 0  9997
2 99001  97.4123  91.2045 0013412 121.5530 238.7021 15.19431276 12348
