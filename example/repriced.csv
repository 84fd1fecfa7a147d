prefix,destination,rate,increment,effective,announced,note
1,North America,0.0090,6/6,2026-06-01,,
33,France,0.0150,60/60,2026-06-01,,
336,France mobile,0.0450,60/60,2026-06-01,,
336,France mobile,0.0520,60/60,2027-01-11,2027-01-08,
44,United Kingdom,0.0120,60/60,2026-06-01,,
447,UK mobile,0.0300,60/60,2026-06-01,,
4470,UK mobile,0.3850,60/60,2027-02-01,2027-01-08,repriced
49,Germany,0.0190,60/60,2027-02-01,2027-01-08,
52,Mexico,0.0200,1/1,2026-06-01,,
52,Mexico,0.0200,60/60,2027-01-15,2027-01-08,repriced
53,Cuba,blocked,,2027-02-01,2027-01-08,repriced
