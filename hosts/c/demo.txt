Pair Xue with Tao: score 27/224, kinship 0
  5/112 from Shan (25% of the cub, 36% of the population)
  3/112 from Xue (50% of the cub, 14% of the population)
  1/56 from Tao (50% of the cub, 14% of the population)
  1/56 from Lan (25% of the cub, 14% of the population)
  3/224 from Feng (25% of the cub, 11% of the population)
Pair Yue with Song: score 71/512, kinship 0
  11/256 from Shan (25% of the cub, 34% of the population)
  1/32 from Mei (25% of the cub, 25% of the population)
  5/256 from Lan (25% of the cub, 16% of the population)
  1/64 from Song (50% of the cub, 12% of the population)
  1/64 from Yue (50% of the cub, 12% of the population)
  5/512 from Feng (12% of the cub, 12% of the population)
  1/256 from Lei (12% of the cub, 3% of the population)
Refused Xue with Song: kinship of at least 1/8 if Feng is Song's father
Founders now: Lan 1/7, Shan 5/14, Mei 2/7, Feng 3/28, Lei 1/28, Xue's mother 1/14
With the cubs: Lan 1/6, Shan 1/3, Mei 1/4, Feng 1/8, Lei 1/24, Xue's mother 1/12

The season's sheet has the same pairs, with their standbys.
Pair Xue with Tao: score 27/224, kinship 0
  5/112 from Shan (25% of the cub, 36% of the population)
  3/112 from Xue (50% of the cub, 14% of the population)
  1/56 from Tao (50% of the cub, 14% of the population)
  1/56 from Lan (25% of the cub, 14% of the population)
  3/224 from Feng (25% of the cub, 11% of the population)
Standby pair Xue with Shan: score 29/224, kinship 0
  5/56 from Shan (50% of the cub, 36% of the population)
  3/112 from Xue (50% of the cub, 14% of the population)
  3/224 from Feng (25% of the cub, 11% of the population)
Pair Yue with Song: score 71/512, kinship 0
  11/256 from Shan (25% of the cub, 34% of the population)
  1/32 from Mei (25% of the cub, 25% of the population)
  5/256 from Lan (25% of the cub, 16% of the population)
  1/64 from Song (50% of the cub, 12% of the population)
  1/64 from Yue (50% of the cub, 12% of the population)
  5/512 from Feng (12% of the cub, 12% of the population)
  1/256 from Lei (12% of the cub, 3% of the population)
No standby for Yue
Refused Xue with Song: kinship of at least 1/8 if Feng is Song's father
Left out Hua: no male can meet her
With the cubs: Lan 1/6, Shan 1/3, Mei 1/4, Feng 1/8, Lei 1/24, Xue's mother 1/12

Later, Yue has mated with Shan and had Lei's frozen semen, and Xue has fought with Shan.
Warning for the mating of Yue with Shan: kinship of at least 1/4
Declined Xue with Shan: they're barred
Declined Xue with Song: kinship of at least 1/8 if Feng is Song's father
Pair Xue with Tao, as requested: score 15/128, kinship 0
  3/64 from Shan (25% of the cub, 38% of the population)
  3/128 from Xue (50% of the cub, 12% of the population)
  5/256 from Lan (25% of the cub, 16% of the population)
  1/64 from Tao (50% of the cub, 12% of the population)
  3/256 from Feng (25% of the cub, 9% of the population)
No standby for Xue
Left out Hua: no male can meet her
With the cubs: Lan 1/6, Shan 13/36, Mei 2/9, Feng 1/9, Lei 1/18, Xue's mother 1/12
