# Three copies of each piece, one in each rack.
rack a holds a1 a2 a3
rack b holds b1 b2 b3
rack c holds c1 c2 c3

piece mail   size 200 needs 1 on a1 b1 c1
piece photos size 500 needs 1 on a2 b2 c2
piece video  size 900 needs 1 on a3 b3 c3
