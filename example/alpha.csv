prefix,destination,rate,increment,effective
1,North America,0.0060,6/6,2026-01-01
33,France,0.0090,1/1,2026-01-01
336,France mobile,0.0380,1/1,2026-01-01
44,United Kingdom,0.0070,1/1,2026-01-01
447,UK mobile,0.0210,1/1,2026-01-01
4470,UK personal numbers,0.3500,60/60,2027-02-01
49,Germany,0.0100,1/1,2026-01-01
