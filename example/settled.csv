prefix,destination,rate,increment,effective,announced
1,North America,0.0090,6/6,2026-06-01,
33,France,0.0150,60/60,2026-06-01,
336,France mobile,0.0450,60/60,2026-06-01,
44,United Kingdom,0.0120,60/60,2026-06-01,
447,UK mobile,0.0300,60/60,2026-06-01,
52,Mexico,0.0200,1/1,2026-06-01,
53,Cuba,0.8000,60/60,2027-02-01,
336,France mobile,0.0520,60/60,2027-01-11,
49,Germany,0.0190,60/60,2027-02-01,
