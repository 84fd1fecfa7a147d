problem,prefix,except,from,through,example,date,supplier,seconds,charge,compared_with,rows
below_cost,52,,2026-12-01,,52,2027-01-08,beta,1,0.0003333333333,0.0150000000000,customer.csv:7 beta.csv:3
short_notice,336,,2027-01-11,2027-01-14,336,2027-01-11,,60,0.0520000000000,0.0450000000000,customer.csv:9 customer.csv:4
below_cost,4470,,2027-02-01,,4470,2027-02-01,alpha,60,0.0300000000000,0.3500000000000,customer.csv:6 alpha.csv:7
conflict,49,,2027-02-01,,49,2027-02-01,,,,,customer.csv:10 customer.csv:11
no_route,53,,2027-02-01,,53,2027-02-01,,,,,customer.csv:8 routes.csv:2
