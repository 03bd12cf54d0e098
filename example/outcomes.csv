user,measured_on,saved,saved_before,support_calls
3c6da5d7,2026-11-16,51.48,47.66,0
fd724452,2026-11-16,23.69,19.79,1
1b2ed40e,2026-11-16,42.53,38.98,0
f5ff0c03,2026-11-16,46.69,43.67,1
793d0e45,2026-11-16,46.70,42.75,0
738d243a,2026-11-16,17.61,,1
a05885ac,2026-11-16,33.38,34.67,1
e9dd38b8,2026-11-16,38.74,38.75,0
52175b7a,2026-11-16,31.77,22.60,0
dcb285f8,2026-11-16,23.59,27.77,1
b281b888,2026-11-16,55.05,57.84,0
272515cd,2026-11-16,7.48,8.54,0
4b1cef39,2026-11-16,49.70,53.38,0
5d02db43,2026-11-16,45.25,28.05,0
6c8826ec,2026-11-16,61.54,54.76,0
52496e1e,2026-11-16,18.31,16.64,0
fcd71d42,2026-11-16,23.18,20.99,0
6d86b88d,2026-11-16,33.74,33.07,0
3543c7a6,2026-11-16,23.41,30.08,1
91d8731e,2026-11-16,98.58,89.47,0
7e89a8ed,2026-11-16,5.99,14.08,0
78a277a8,2026-11-16,49.83,64.08,0
af9b1084,2026-11-16,12.27,26.37,0
30f6418e,2026-11-16,47.03,43.34,0
37f2555b,2026-11-16,21.99,24.69,0
618ec2d9,2026-11-16,40.96,47.37,0
54a506fe,2026-11-16,48.37,42.44,0
1ce81809,2026-11-16,66.49,73.58,0
c48016c8,2026-11-16,48.62,54.28,0
3491fea1,2026-11-16,31.03,26.81,0
1859c35c,2026-11-16,22.06,25.79,0
ee0413f8,2026-11-16,29.91,23.81,0
2d2555df,2026-11-16,15.00,,1
a5ea2a22,2026-11-16,62.11,35.70,0
13600c40,2026-11-16,31.44,29.73,1
0d8c202b,2026-11-16,31.26,24.07,0
c96ef603,2026-11-16,43.15,39.08,0
6ef34cd1,2026-11-16,43.23,25.56,0
17ed77bd,2026-11-16,106.05,122.19,0
9a90a0b9,2026-11-16,49.34,38.21,0
c29fde5a,2026-11-16,32.08,28.29,0
b010fec0,2026-11-16,86.22,75.47,0
3af96fde,2026-11-16,21.59,35.44,0
50290c45,2026-11-16,40.82,30.67,0
b17b6979,2026-11-16,47.90,52.95,0
f70e39e6,2026-11-16,73.99,82.21,1
4205e550,2026-11-16,42.97,41.66,1
21f4dea7,2026-11-16,42.51,46.63,0
863cebef,2026-11-16,49.89,43.44,0
a4b1cc59,2026-11-16,58.06,58.88,0
b82cca76,2026-11-16,46.26,48.75,0
603f852a,2026-11-16,55.74,51.02,0
dc919137,2026-11-16,55.86,58.63,1
1daff6d6,2026-11-16,38.93,47.52,0
b7f26d90,2026-11-16,53.60,60.56,0
56132e12,2026-11-16,43.97,66.26,0
e9679cd3,2026-11-16,34.32,24.94,0
974dff0e,2026-11-16,72.51,81.87,0
e4414ee7,2026-11-16,36.42,27.77,0
f48743d5,2026-11-16,38.06,33.00,0
336ad107,2026-11-16,30.08,23.28,0
d32bd235,2026-11-16,47.29,,0
08c7ac49,2026-11-16,44.93,41.08,0
db9fbff0,2026-11-16,54.18,36.35,0
c108d4be,2026-11-16,32.84,33.70,0
36f72908,2026-11-16,29.40,15.08,0
d7874408,2026-11-16,46.14,43.46,0
acfa72d5,2026-11-16,109.78,124.29,1
572ad3d6,2026-11-16,48.63,35.71,0
50ebe653,2026-11-16,48.77,39.25,1
d8c73656,2026-11-23,84.16,99.93,0
bc671f7f,2026-11-23,32.00,38.25,1
370879ce,2026-11-23,54.88,40.50,0
cc39f93b,2026-11-23,31.78,31.81,0
be63cddf,2026-11-23,27.10,21.63,0
ad6f465c,2026-11-23,37.03,22.19,1
5925dcd9,2026-11-23,44.26,34.13,0
8a8289a0,2026-11-23,31.55,18.78,0
23bc04e9,2026-11-23,50.31,38.67,0
ec3a46de,2026-11-23,31.93,30.60,0
e50831d9,2026-11-23,36.91,13.53,0
05034290,2026-11-23,25.49,16.01,1
0aed3f8d,2026-11-23,41.17,37.25,0
eda59cb1,2026-11-23,63.59,83.20,0
55c7a761,2026-11-23,32.02,50.04,0
323227db,2026-11-23,16.72,11.48,1
d1ee228a,2026-11-23,25.65,22.98,0
a4823c12,2026-11-23,21.76,18.11,0
49b02deb,2026-11-23,7.36,18.22,0
ad58738d,2026-11-23,13.79,15.74,0
f48e6049,2026-11-23,21.79,12.33,0
f4b3c762,2026-11-23,35.92,34.00,0
aaf10a6e,2026-11-23,26.13,14.35,0
e43f19b0,2026-11-23,50.03,46.18,0
9655d3a4,2026-11-23,38.14,,0
a4cd0953,2026-11-23,31.90,25.48,0
89507b0b,2026-11-23,97.02,70.86,1
8ed6b7aa,2026-11-23,50.60,58.83,0
552cc6e8,2026-11-23,74.70,91.93,0
2a73a4a8,2026-11-23,20.59,13.62,1
feae233f,2026-11-23,54.32,33.75,1
eada0435,2026-11-23,57.56,64.11,0
bb6f906a,2026-11-23,43.69,33.45,0
29f7a203,2026-11-23,55.36,52.47,0
59746c1f,2026-11-23,29.77,20.45,0
92dcae5e,2026-11-23,53.15,45.88,0
35f1edb0,2026-11-23,11.92,18.74,0
4f1ce0d1,2026-11-23,30.38,11.77,0
e190fd1a,2026-11-23,15.55,33.40,0
daf5e482,2026-11-23,52.88,55.08,1
e0b86477,2026-11-23,58.66,77.59,0
ec7aafbd,2026-11-23,19.76,21.06,0
0301c91a,2026-11-23,40.99,30.20,0
271ec9db,2026-11-23,43.63,50.75,0
c5f28fcc,2026-11-23,14.52,17.95,0
f22e66cb,2026-11-23,45.19,40.21,1
a5a089a3,2026-11-23,48.81,57.34,1
3b8d8f53,2026-11-23,49.80,65.50,1
103bee9b,2026-11-23,19.65,21.79,1
da88238d,2026-11-23,46.46,,0
5958f82b,2026-11-23,36.59,30.17,0
9ddcdfb7,2026-11-23,10.53,20.47,0
34f58eb1,2026-11-23,68.91,72.53,0
bb99b551,2026-11-23,32.17,22.34,0
dd45ea11,2026-11-23,40.42,31.72,0
921cd639,2026-11-23,30.87,27.11,0
ed3d05cf,2026-11-23,27.59,16.93,0
a96365f1,2026-11-23,61.18,46.26,0
8a6dc3a0,2026-11-23,33.30,33.59,1
c2b94c30,2026-11-23,61.44,62.76,0
019e8979,2026-11-23,25.35,17.88,0
bf880580,2026-11-23,24.06,28.58,0
7717468d,2026-11-23,29.09,22.43,0
5d46c275,2026-11-23,84.27,102.41,0
1cabe66c,2026-11-23,35.78,22.80,0
7511fb22,2026-11-23,30.83,26.14,0
288a8775,2026-11-23,83.77,92.29,0
885b5ded,2026-11-23,36.66,30.54,0
6fa8943b,2026-11-23,42.24,53.39,0
d6520dfc,2026-11-23,32.18,32.86,0
