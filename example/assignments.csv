user,group,assigned_on
3c6da5d7,treatment,2026-11-02
fd724452,control,2026-11-02
1b2ed40e,treatment,2026-11-02
f5ff0c03,control,2026-11-02
793d0e45,treatment,2026-11-02
738d243a,treatment,2026-11-02
a05885ac,control,2026-11-02
e9dd38b8,treatment,2026-11-02
52175b7a,control,2026-11-02
dcb285f8,treatment,2026-11-02
b281b888,treatment,2026-11-03
272515cd,control,2026-11-03
4b1cef39,control,2026-11-03
5d02db43,treatment,2026-11-03
6c8826ec,control,2026-11-03
52496e1e,control,2026-11-03
fcd71d42,treatment,2026-11-03
6d86b88d,control,2026-11-03
3543c7a6,control,2026-11-03
91d8731e,treatment,2026-11-03
7e89a8ed,treatment,2026-11-04
78a277a8,control,2026-11-04
af9b1084,control,2026-11-04
30f6418e,treatment,2026-11-04
37f2555b,control,2026-11-04
618ec2d9,control,2026-11-04
54a506fe,control,2026-11-04
1ce81809,treatment,2026-11-04
c48016c8,control,2026-11-04
3491fea1,control,2026-11-04
1859c35c,treatment,2026-11-05
ee0413f8,control,2026-11-05
2d2555df,control,2026-11-05
a5ea2a22,treatment,2026-11-05
13600c40,control,2026-11-05
0d8c202b,control,2026-11-05
c96ef603,treatment,2026-11-05
6ef34cd1,treatment,2026-11-05
17ed77bd,treatment,2026-11-05
9a90a0b9,treatment,2026-11-05
c29fde5a,control,2026-11-06
b010fec0,treatment,2026-11-06
3af96fde,control,2026-11-06
50290c45,treatment,2026-11-06
b17b6979,control,2026-11-06
f70e39e6,control,2026-11-06
4205e550,treatment,2026-11-06
21f4dea7,control,2026-11-06
863cebef,treatment,2026-11-06
a4b1cc59,treatment,2026-11-06
b82cca76,treatment,2026-11-07
603f852a,treatment,2026-11-07
dc919137,treatment,2026-11-07
1daff6d6,control,2026-11-07
b7f26d90,control,2026-11-07
56132e12,control,2026-11-07
e9679cd3,treatment,2026-11-07
974dff0e,treatment,2026-11-07
e4414ee7,treatment,2026-11-07
f48743d5,treatment,2026-11-07
336ad107,control,2026-11-08
d32bd235,control,2026-11-08
08c7ac49,treatment,2026-11-08
db9fbff0,treatment,2026-11-08
c108d4be,control,2026-11-08
36f72908,treatment,2026-11-08
d7874408,treatment,2026-11-08
acfa72d5,control,2026-11-08
572ad3d6,treatment,2026-11-08
50ebe653,treatment,2026-11-08
d8c73656,control,2026-11-09
bc671f7f,control,2026-11-09
370879ce,treatment,2026-11-09
cc39f93b,treatment,2026-11-09
be63cddf,treatment,2026-11-09
ad6f465c,treatment,2026-11-09
5925dcd9,treatment,2026-11-09
8a8289a0,treatment,2026-11-09
23bc04e9,control,2026-11-09
ec3a46de,control,2026-11-09
e50831d9,treatment,2026-11-10
05034290,control,2026-11-10
0aed3f8d,treatment,2026-11-10
eda59cb1,control,2026-11-10
55c7a761,control,2026-11-10
323227db,control,2026-11-10
d1ee228a,treatment,2026-11-10
a4823c12,treatment,2026-11-10
49b02deb,control,2026-11-10
ad58738d,treatment,2026-11-10
f48e6049,treatment,2026-11-11
f4b3c762,treatment,2026-11-11
aaf10a6e,treatment,2026-11-11
e43f19b0,treatment,2026-11-11
9655d3a4,control,2026-11-11
a4cd0953,treatment,2026-11-11
89507b0b,treatment,2026-11-11
8ed6b7aa,control,2026-11-11
552cc6e8,treatment,2026-11-11
2a73a4a8,treatment,2026-11-11
feae233f,treatment,2026-11-12
eada0435,treatment,2026-11-12
bb6f906a,treatment,2026-11-12
29f7a203,treatment,2026-11-12
59746c1f,control,2026-11-12
92dcae5e,treatment,2026-11-12
35f1edb0,control,2026-11-12
4f1ce0d1,control,2026-11-12
e190fd1a,treatment,2026-11-12
daf5e482,control,2026-11-12
e0b86477,control,2026-11-13
ec7aafbd,treatment,2026-11-13
0301c91a,control,2026-11-13
271ec9db,treatment,2026-11-13
c5f28fcc,control,2026-11-13
f22e66cb,control,2026-11-13
a5a089a3,control,2026-11-13
3b8d8f53,control,2026-11-13
103bee9b,treatment,2026-11-13
da88238d,treatment,2026-11-13
5958f82b,treatment,2026-11-14
9ddcdfb7,treatment,2026-11-14
34f58eb1,control,2026-11-14
bb99b551,treatment,2026-11-14
dd45ea11,control,2026-11-14
921cd639,treatment,2026-11-14
ed3d05cf,control,2026-11-14
a96365f1,control,2026-11-14
8a6dc3a0,control,2026-11-14
c2b94c30,treatment,2026-11-14
019e8979,treatment,2026-11-15
bf880580,treatment,2026-11-15
7717468d,control,2026-11-15
5d46c275,treatment,2026-11-15
1cabe66c,control,2026-11-15
7511fb22,treatment,2026-11-15
288a8775,treatment,2026-11-15
885b5ded,treatment,2026-11-15
6fa8943b,treatment,2026-11-15
d6520dfc,treatment,2026-11-15
