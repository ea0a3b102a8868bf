# Each piece in six fragments, any four of which rebuild it.
rack a holds a1 a2 a3
rack b holds b1 b2 b3
rack c holds c1 c2 c3

piece mail   size 200 needs 4 on a1 a2 b1 b2 c1 c2
piece photos size 500 needs 4 on a2 a3 b2 b3 c2 c3
piece video  size 900 needs 4 on a1 a3 b1 b3 c1 c3
