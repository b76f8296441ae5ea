Date,Description,Amount,Balance
2026-01-06,CHQ 000100,-210.00,1500.00
2026-01-19,COUNTER DEPOSIT,108.00,1608.00
2026-01-21,CHQ 000101,-168.20,1439.80
