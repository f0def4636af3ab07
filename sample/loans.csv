number,borrower,out,due,returned
1998.1.4c,Casa de la Cultura,2026-09-01,2027-02-28,
1998.7.1,Museo Comunitario,2025-05-10,2026-05-10,
1998.7.2,Museo Comunitario,2019-03-01,2019-09-01,2019-08-28
