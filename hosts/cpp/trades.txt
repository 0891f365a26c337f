0 ACME 10000 100
10000000000 OIL -50 10
30000000000 ACME 10100 200
29000000000 ACME 9900 50
40000000000 OIL 25 10
45000000000 OTHER 500 1
75000000000 ACME 10250 100
310000000000 ACME 10200 400
