# Three large subtables share one coverage table. In no order do all the offsets reach.

table header
  bytes 0001 0000
  offset16 lookup
  offset32 names

table lookup
  bytes 0003
  offset16 latin wide ffff
  offset16 greek wide ffff
  offset16 cyrillic wide ffff

table latin
  bytes 0001
  offset16 coverage
  fill 40000 4c

table greek
  bytes 0001
  offset16 coverage
  fill 30000 47

table cyrillic
  bytes 0001
  offset16 coverage
  fill 50000 43

table coverage
  bytes 0002 0041 005a

table names
  bytes 44656d6f
