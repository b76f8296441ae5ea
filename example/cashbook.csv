Date,Ref,Details,In,Out,Balance
2025-12-19,100,Christmas dinner,,210.00,
2026-01-01,,Opening balance,,,1500.00
2026-01-10,,Hut fee Abel,36.00,,1536.00
2026-01-11,,Hut fee Chen,48.00,,1584.00
2026-01-14,101,Rope,,186.20,1397.80
2026-01-17,,Hut fee Diaz,24.00,,1421.80
2026-01-26,102,Chimney sweep,,95.00,1326.80
2026-01-31,,Hut fee Evans,60.00,,1386.80
2026-02-07,,Hut fee Gray,72.00,,1458.80
2026-02-12,,Gas bottles,64.50,,1523.30
2026-02-20,103,Maps,,42.00,1481.30
2026-02-21,103,Maps,,42.00,1439.30
2026-03-07,,Hut fee Haas,36.00,,1485.30
2026-03-28,104,Coach hire,,320.00,1165.30
