Date,Description,Amount,Balance
2026-02-09,COUNTER DEPOSIT,132.00,1571.80
2026-02-13,CARD VALLEY GAS,-64.50,1507.30
2026-02-25,CHQ 000103,-42.00,1465.30
2026-03-09,TRANSFER K HAAS,36.00,1501.30
2026-03-24,CHQ 000102,-95.00,1406.30
2026-03-31,QUARTERLY ACCOUNT FEE,-7.50,1398.80
