Registered pieces: 10 (6 found, 2 on loan, 0 in doubt, 2 missing)
Surveyed pieces: 8 (6 matched, 2 untagged, 0 with unmatched tags)
Outfits: 2 (1 complete, 1 incomplete)

INCOMPLETE OUTFITS (1)
  1998.1.4: 2 of 3 parts accounted for
    1998.1.4a (registered as 115a): found in Drawer 4
      register row 3: traje de fiesta | community "Juchitan" | terciopelo | bordado
      survey row 4: huipil | community "Juchitán de Zaragoza" | term "bidaani’" | terciopelo | bordado | 52 x 58 cm
    1998.1.4b (registered as 115b): missing
      register row 3: traje de fiesta | community "Juchitan" | terciopelo | bordado
      suggestion only: survey row 9 in Box 9?
    1998.1.4c (registered as 115c): on loan to Casa de la Cultura since 2026-09-01, due 2027-02-28
      register row 3: traje de fiesta | community "Juchitan" | terciopelo | bordado

MISSING (2)
  1998.1.3 (registered as 114): missing
    register row 2: servilleta | community "S. Mateo del Mar" | algodón | telar de cintura, brocado | 60 x 45 cm
  1998.1.4b (registered as 115b): missing
    register row 3: traje de fiesta | community "Juchitan" | terciopelo | bordado

UNTAGGED PIECES (2)
  Box 9: no tag
    survey row 8: servilleta | algodon | brocado y telar de cintura | 44 x 58 cm
    suggestion only: 1998.1.3 (registered as 114)? fiber agrees, technique agrees, size agrees
      register row 2: servilleta | community "S. Mateo del Mar" | algodón | telar de cintura, brocado | 60 x 45 cm
  Box 9: no tag
    survey row 9: enagua | community "Istmo" | term "bizuudi’" | terciopelo | bordado | 100 x 190 cm
    suggestion only: 1998.1.4b (registered as 115b)? fiber agrees, technique agrees, size not recorded
      register row 3: traje de fiesta | community "Juchitan" | terciopelo | bordado

ON LOAN (2)
  1998.1.4c (registered as 115c): on loan to Casa de la Cultura since 2026-09-01, due 2027-02-28
    register row 3: traje de fiesta | community "Juchitan" | terciopelo | bordado
  1998.7.1: on loan to Museo Comunitario since 2025-05-10, OVERDUE (was due 2026-05-10)
    register row 6: huipil | community "San Pedro Amuzgos" | term "chuey" | algodón coyuchi | telar de cintura, brocado | 98 x 72 cm
