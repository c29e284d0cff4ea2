1 2 ..^.^... v^v^v^.. ^v^v^v^v v^v^v^v^ ^v^v^v.. ..v.v...
2 2 ....^... ..v^v^v. ^v^v^v^v v^v^v^v^ ^v^v^v^v .^v^v^.. ...v....
3 2 ...^v^v... ..^v^v^v^v v^v^v^v^v. ^v^v^v^v.. ...^v^....
4 2 .^....... ^v^.^.... .^v^v^v^v .v^v^v^v. ..v^v^v^v .......v.
5 2 ...^.... ..^v^v.. v^v^v^v^ ^v^v^v^v v^v^v^.. ..^v^v.. ....v...
6 2 .....^.^.^.^ ...v^v^v^v^v ..v^v^v^v^.. .v^v^v^v^v.. v^v^v^v^v... ...v........
7 2 ...^....... .v^v^v..^.. v^v^v^v^v^v ^v^v^v^v^v^ v^v^v^v^v^. ^v^v^v^v... ....v......
8 3 ...^....... .v^v^.^.... .^v^v^v^.^. ^v^v^v^v^v^ v.v^v^v^v^. ...v.v^v^v. ......v.v..
9 3 ...^.^..... .v^v^v^v^v. .^v^v^v^v^v .v^v^v^v^v. v^v^v^..v.. .v.v.......
10 3 .....^...... ....^v^..... .^v^v^v^v^.. ^v^v^v^v^v^v ..v.v^v^v^v^ ....^v^v^v^. ......v^v^..
11 2 ...^..v^v..^.. .v^v^v^v^v^v^. .^v^v^v^v^v^.. ^v^v^v^v^v^v^v .^v^v^v^v^v^v^ ..^v^v^v^v^v.. ......v.v.v...
12 3 ..^v^........ v^v^v^v^v^... ^v^v^v^v^v^v^ .^v^v^v^v^v^v ...v^v^v^v^v^ ...^v^v^v.v.. .....v.v.....
13 2 ..^.^..... .^v^v^v... ^v^v^v^v.. .^v^v^v^v. .v^v^v^v^v ....v.v^v^ .......v^.
14 2 ....^.... ..v^v^v.. ^v^v^v^v. .^v^v^v^. ..^v^v^v^ ..v^v^v^v ...v^v^.. ....v....
15 3 .....v^v.. ....v^v^v. ...v^v^v^. v^v^v^v^.. ^v^v^v^v^. .^v^v^v^v^ .....v.v..
16 2 ......^.^... ......v^v^v. .....v^v^v^v ...^.^v^v^v^ ^v^v^v^v^v^. .^v^v^v^.... ...v.v......
17 2 ...^.^.... .v^v^v^... v^v^v^v^v. .v^v^v^v^. .^v^v^v^v^ ..^v^v^v.. ....v.v...
18 3 ......^.... .....^v^v.. ..^.^v^v^v. v^v^v^v^... .v^v^v^v^.. ....v^v^v^v ....^v^v^.. ......v.v..
19 2 ....^....... ..v^v^v..... .v^v^v^..... v^v^v^v^.^.. ..^v^v^v^v^v ..v^v^v^v^v^ .....v..^v..
20 2 ....^.^... ...^v^v^v. .v^v^v^v^v v^v^v^v^v^ ^v^v^v^v^. .^v^v^v... ...v.v....
21 3 .....^...... ...v^v^v.... v^v^v^v^.... ^v^v^v^v^v^. ..v^v^v^v^v. .....v^v^v^v ........v^v^
22 2 ........^.. .....^.^v^v ..^v^v^v^v^ v^v^v^v^v^. .v^v^v^v^.. v^v^v^v^v.. ^v.v.v.....
23 2 .^..v^.^... .v^v^v^v^v. v^v^v^v^v^v ^v^v^v^v^v^ .^v^v^v^v^. ...v.v.....
24 3 v^v^v^v^v^ ^v^v^v^v^v ..v^v^v^v^ .v^v^v^v^v .^v^v^v^v^ ...v...v..
25 2 ..^.^....... .^v^v^v^v^.. ..^v^v^v^v^. v^v^v^v^v^v. .v.v.v^v^v^v ......v.v^v^ ........^v^.
26 2 .....^.^.^.. ...v^v^v^v.. v^v^v^v^v^v. ^v^v^v^v^v^v .^v^v^v^v^v^ ..^v.v.v....
27 3 ..^..v^v.... v^v^v^v^v... .v^v^v^v^v^v ..v^v^v^v^v^ ...v^v^v^v.. ....v^v^v^.. .......v....
28 2 .......^.^v ......^v^v^ .^v^v^v^v.. ^v^v^v^v^v. v^v^v^v^v^. .v^v^v^v^.. v^v^..v.... .v.........
29 2 ..v^.^.^.. ..^v^v^v^. ..v^v^v^.. .v^v^v^v^v v^v^v^v^v^ .v.v^v^v^. ...^v^v^.. .....v.v..
30 3 ...^...... .v^v^v^... v^v^v^v... .v^v^v.... v^v^v^v^v. ^v^v^v^v^v v^v^v^v^v^ .....v^v..
31 2 ..^.^........ v^v^v^v^.^... ^v^v^v^v^v^v. ..v^v^v^v^v^v ...v^v^v^v^v^ ....v^v^v^v.v
32 2 ......^.... ....v^v^.^. ..^.^v^v^v^ v^v^v^v^v^. .v^v^v^v^v^ v^v^v^v^v^. .v.v^v^v... ....v.v....
33 3 .......^... ..^.^.^v^v. v^v^v^v^v^v ^v^v^v^v^v^ .^v^v^v^v.. ...v^v^v^v. .....^v^v^. .....v^v^.. ......v....
34 2 .....v^v^v .^v^v^v^v^ .v^v^v^v^. .^v^v^v^v^ ^v^v^v^v^. .^v^v^v^.. ^v^v.v.... v.v.......
35 2 ......^.^.... ...^.^v^v^... .v^v^v^v^v^v. v^v^v^v^v^v^v .v^v^v^v^v^v^ ...^v^v^v.v.. ....^v^......
36 3 ......^.... ....v^v^v.. ...v^v^v^.. ..v^v^v^... ..^v^v^v^v. .^v^v^v^v^v ^v^v^v^v^v^ .^v^v^..v.. ...v.......
37 2 ..^.^.^....... v^v^v^v^v^.... .v^v^v^v^v^v.. ..v^v^v^v^v^v. ...v^v^v^v^v^v ....v^v^v^v^v^
38 2 ....^.^..... ..v^v^v^v^v. .v^v^v^v^v^v v^v^v^v^v^v^ ^v^v^v^v^v^. .^v^v^v^v^.. .....v.v....
39 3 .........^... ....^..v^v^.. .^v^v^v^v^v.. ^v^v^v^v^v^v. .^v^v^v^v^v^. ..^v^v^v^v^v^ ...^v^v^v.... .....v.......
40 2 .....v^v^....... ...^v^v^v^.^.... ^v^v^v^v^v^v^v^. .^v^v^v^v^v^v^v^ ...v^v^v^v^v^v^. ....v.v.v.v.....
41 2 .....v^v..^. ..v^v^v^v^v^ .v^v^v^v^v^. v^v^v^v^v^v^ ^v^v^v^v^v^. .^v^v^v^v^.. .....v.v....
42 3 ...^............. ^v^v^v^v^........ ...^v^v^v^v^v^v.. ..^v^v^v^v^v^v^.^ ......v^v^v^v^v^v ........^v^v^v^v^ .......^v^v......
43 2 ^v^v^.^v^v^.... .^v^v^v^v^v^... ..^v^v^v^v^v^v. ...^v^v^v^v^v^. ....^v^v^v^v^v^ ......v.v.v.v.v
44 2 ....^.^.^..... .^.^v^v^v^v^.. ^v^v^v^v^v^v^v .^v^v^v^v^v^v^ ...v^v^v^v^v^. .....^v^v^v^.. ......^v^.....
45 3 v^v...... ^v^v^v^.^ v^v^v^v^v ^v^v^v^v^ v^v^v^v^v ^v^v^v^v^ v.v^v^v^v ...v.v^v^
46 2 ..v^...... .v^v^v^v.. v^v^v^v^v^ ^v^v^v^v^v v^v^v^v^v^ ..^v^v^v^. ...^v^v^.. ....^v^... .^v^v^v... .v.v......
47 2 .......^..... ..^v^v^v^v... v^v^v^v^v^v.. ^v^v^v^v^v^v. .^v^v^v^v^v^v ..^v^v^v^v^v^ ...^v^v^..v.. .....v.......
48 3 ...v^v....... ..v^v^v...... ^v^v^v^v..... v^v^v^v^v.... ^v^v^v^v^v... .^v^v^v^v^v.. ..^v^v^v^v^v^ ..v^v^v.v.v..
49 2 ..^.^.^.^.^v^v.. .^v^v^v^v^v^v^v. .v^v^v^v^v^v^v^v v^v^v^v^v^v^v.v. ..^v^v^v^v^v.... ........v^v.....
50 2 ......^.... ...^.^v^.^. .v^v^v^v^v. v^v^v^v^v^. ^v^v^v^v^v^ .^v^v^v^v^. .v^v^v^v^v^ .^v^v^v^... ...v.v.....
51 3 ....^........... ..v^v^.^v^...^.. ..^v^v^v^v^v^v^. v^v^v^v^v^v^v^.. ^v^v^v^v^v^v^v^v ..v^v^v^v^v^v^v^
52 2 ..^.^...... ..v^v^v.... .v^v^v^v^v. v^v^v^v^v^. ^v^v^v^v^v. v^v^v^v^v^v ...v^v^v^v^ .....^v^v^. ......^v^v^ ........v..
53 2 ......^.^.... ....v^v^v^... ...v^v^v^v^v. ..v^v^v^v^v^v ^v^v^v^v^v^v^ .^v^v^v^v^v^. ...v.v^v^v^.. .....^v^v^... .......v.v...
54 3 ......^.^...... ....v^v^v^v^... ...v^v^v^v^v^v. v^.^v^v^v^v^v^v ^v^v^v^v^v^v^v^ .^v^v^v^v^v^v^. ...v.v.....v...
55 2 .........^v^.. ..^v^.^v^v^v^v v^v^v^v^v^v^v^ ^v^v^v^v^v^v^. v^v^v^v^v.v... ^v^v^v^v...... .^v^v^v^...... ...v.v........
56 2 ....^.^....... ..v^v^v^v^v^v. .v^v^v^v^v^v^v v^v^v^v^v^v^v^ ^v^v^v^v^v^v^. .^v^v^v^v^v^.. ...v^..v.v....
57 3 ..^.^....... v^v^v^.^.^.. .v^v^v^v^v^v .^v^v^v^v^v. .v^v^v^v^... .^v^v^v^.... .v^v^v^v^... .^v^v^v^.... .v^v^v^..... ..v.v.......
58 2 ...^.......... .v^v^.^....... v^v^v^v^v..... ^v^v^v^v^v^.^. .^v^v^v^v^v^v. ..^v^v^v^v^v^v .....^v^v^v^v. ......^v^v^v^v ........v.v.v.
59 2 ..........^.^.... ........v^v^v^v.. ......^v^v^v^v^v. .^v^v^v^v^v^v^v^v ^v^v^v^v^v^v^v.v. .^v^v^v^v^v^..... ...v^v^v^v....... ...^v............
60 3 ........^v.... .^.^.^.^v^v... ^v^v^v^v^v^v.. v^v^v^v^v^v... ^v^v^v^v^v^v.. v^v^v^v^v^v^v. ^v^v^v^v^v^v^v v.............
61 2 ..^.^........ v^v^v^v...... .v^v^v^v..... v^v^v^v^v^... .v^v^v^v^v^v. ..v^v^v^v^v^v ..^v^v^v^v^v^ ..v^v^v^v^v^. ........^v^..
62 2 .......^...... ....^.^v^.^... ..v^v^v^v^v^v. .v^v^v^v^v^v^v .^v^v^v^v^v^v. ^v^v^v^v^v^v^. .^v^v^v^v^v^.. ...v.v^v.v.... ......v.......
63 3 .....v^v......... v^v^v^v^.^....... ^v^v^v^v^v^.^.^.. .^v^v^v^v^v^v^v^v ...v.v^v^v^v^v^v^ .....^v^v^v^v^v^. .......v.v.v^v^.. ............v....
64 2 ....^.^.......... v^.^v^v^v^v^..... ^v^v^v^v^v^v^.... .^v^v^v^v^v^v.... ..^v^v^v^v^v^v... ....v.v^v^v^v^v^v ......^v^v^v^v^.. ........v.v.v....
65 2 ....^.^..... ..v^v^v^v... ..^v^v^v^v.. ...^v^v^v^v. ..^v^v^v^v^v v^v^v^v^v^v^ ^v^v^v^v^v^v .^v^v^v^v^v^ ...v.v.v.v..
66 3 .....^.......^.^.. .v^v^v^v....^v^v^v v^v^v^v^v^v^v^v^v^ ^v^v^v^v^v^v^v.... ..v..^v^v^v^v^.... .......v^v^v^..... .......^v^v^...... ......^v^v^....... ........v.........
67 2 .....^.^.^........ ^.^v^v^v^v^v...... v^v^v^v^v^v^v^.... ^v^v^v^v^v^v^v^v.. ...^v^v^v^v^v^v^v. .....v^v^v^v^v.v^v ......v^v^v.v.....
68 2 ........^...... ......v^v^v.... ...v^v^v^v^.^.. v^.^v^v^v^v^v^v .v^v^v^v^v^v^v. v^v^v^v^v^v^v^v ^v^v^v^v^v^v... ..v..^v^v.v.... .......v.......
69 3 ..^.^.^.^.. v^v^v^v^v^. ^v^v^v^v^.. ..v^v^v^... .v^v^v^v^v. .^v^v^v^v^v ..^v^v^v^v. .^v^v^v^v^v ..^v^v^v^v^ ....v.v.v..
70 2 ^.^.^.^........ v^v^v^v^v...... .v^v^v^v^v^v... ..v^v^v^v^v^v.. ....^v^v^v^v^v. ....v^v^v^v^v^v ....^v^v^v^v^v^ ....v^v^v^v^v^. .......v.......
71 2 ....^......... v^v^v^.^...... .v^v^v^v^v.... v^v^v^v^v^v^v. ^v^v^v^v^v^v^v .^v^v^v^v^v^v. ^v^v^v^v^v^v^. .^v^v^v^..v... .....v........
72 3 ^.^.^........ v^v^v^v..^v.. .v^v^v^v^v^v. .^v^v^v^v^v^v ^v^v^v^v^v^v^ v^v^v^v^v^v^. ^v^v^v....... .^v^v^....... ..^v^v^...... ....v.v......
73 2 ...^...^.^.^.^..... .v^v^.^v^v^v^v^v... v^v^v^v^v^v^v^v.... .v..^v^v^v^v^v^v^v. .....^v^v^v^v^v^v^v ......^v^v^v^v^v^.. ........v^v.v.v.v..
74 2 .......^...... ..^..v^v^.^... v^v^v^v^v^v^v. .v^v^v^v^v^v^v v^v^v^v^v^v^v. ^v^v^v^v^v^v^v .^v^v^v^v^v^v^ ....^v^v^..v.. ......v.......
