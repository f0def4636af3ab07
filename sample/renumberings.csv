old,new
112-115,T-001-004
T-001-004,1998.1.1-4
T-020,1998.2.1
