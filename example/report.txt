Below cost from 2026-12-01: 52
  A 1 s call to 52... on 2027-01-08 loses 0.014666... with beta.
  earns 0.000333...: 1 s at 0.0200/min 1/1 for 52 Mexico (customer.csv:7)
  costs 0.0150: 60 s at 0.0150/min 60/60 for 52 Mexico (beta.csv:3)
  The rate covers the cost, so the loss comes from the billing increments.

Short notice from 2027-01-11 through 2027-01-14: 336
  A 60 s call to 336... rises on 2027-01-11, 3 days after the notice of 2027-01-08.
  from 0.0450: 60 s at 0.0450/min 60/60 for 336 France mobile (customer.csv:4)
  to   0.0520: 60 s at 0.0520/min 60/60 for 336 France mobile (customer.csv:9)

Below cost from 2027-02-01: 4470
  A 60 s call to 4470... on 2027-02-01 loses 0.3200 with alpha.
  earns 0.0300: 60 s at 0.0300/min 60/60 for 447 UK mobile (customer.csv:6)
  costs 0.3500: 60 s at 0.3500/min 60/60 for 4470 UK personal numbers (alpha.csv:7)
  This is an expensive pocket beneath 447.

Conflict from 2027-02-01: 49
  These rows take effect together, and disagree. The other checks use the last of them.
  0.0140/min 60/60 for 49 Germany (customer.csv:10)
  0.0190/min 60/60 for 49 Germany (customer.csv:11)

No route from 2027-02-01: 53
  A call to 53... on 2027-02-01 is sold, but it isn't offered by alpha or beta.
  sold at 0.8000/min 60/60 for 53 Cuba (customer.csv:8)
  routed by * (routes.csv:2)

Checked from 2027-01-08 on, with calls of 60,1-3600 s and 7 days of notice.
5 problems: below cost 2, no route 1, short notice 1, conflict 1.
