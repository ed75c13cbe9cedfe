id,region,grant,amount
1,north,arts,100
2,south,arts,250
3,north,"arts",75
4,north,sport,900
5,south,arts,40
6,north,arts,"1,200"
7,north,sport,15
8,south,arts,60
9,north,arts,310
10,north,arts,85
