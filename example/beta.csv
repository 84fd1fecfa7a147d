prefix,destination,rate,increment,effective
1,North America,0.0075,6/6,2026-01-01
52,Mexico,0.0150,60/60,2026-12-01
