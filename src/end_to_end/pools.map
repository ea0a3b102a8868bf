rack r0 holds d0 d4 d8 d12 d16
rack r1 holds d1 d5 d9 d13 d17
rack r2 holds d2 d6 d10 d14 d18
rack r3 holds d3 d7 d11 d15 d19
piece p0 size 1 needs 1 on d8 d9 d13 d14
piece p1 size 2 needs 2 on d8 d9 d10 d13 d15
piece p2 size 3 needs 1 on d2 d3 d5 d6 d7
piece p3 size 4 needs 2 on d8 d11 d13 d14 d15
piece p4 size 5 needs 1 on d8 d11 d12 d13 d14
piece p5 size 1 needs 3 on d0 d2 d3 d4 d5 d6
piece p6 size 2 needs 1 on d0 d1 d2 d5 d6
piece p7 size 3 needs 2 on d8 d10 d12 d13 d15
piece p8 size 4 needs 1 on d0 d3 d4 d7
piece p9 size 5 needs 3 on d0 d1 d2 d3 d4 d5 d6
piece p10 size 1 needs 1 on d8 d9 d12 d13 d15
piece p11 size 2 needs 1 on d8 d10 d12 d13
piece p12 size 3 needs 2 on d8 d9 d12 d13 d14 d15
piece p13 size 4 needs 2 on d0 d3 d5 d6 d7
piece p14 size 5 needs 2 on d8 d10 d12 d14 d15
piece p15 size 1 needs 1 on d0 d2 d5 d6 d7
piece p16 size 2 needs 2 on d0 d1 d4 d5 d7
piece p17 size 3 needs 2 on d0 d2 d3 d4 d6 d7
piece p18 size 4 needs 1 on d10 d11 d13 d14 d15
piece p19 size 5 needs 2 on d9 d10 d12 d13 d14 d15
piece p20 size 1 needs 1 on d8 d10 d12 d15
piece p21 size 2 needs 1 on d0 d1 d4 d5 d7
piece p22 size 3 needs 2 on d8 d10 d11 d12 d14 d15
piece p23 size 4 needs 1 on d8 d9 d10 d12 d15
piece p24 size 5 needs 2 on d9 d10 d11 d13 d14 d15
piece p25 size 1 needs 1 on d1 d2 d3 d5 d7
piece p26 size 2 needs 3 on d8 d9 d11 d12 d14 d15
piece p27 size 3 needs 1 on d8 d9 d12 d14
piece p28 size 4 needs 1 on d8 d11 d14 d15
piece p29 size 5 needs 2 on d8 d10 d13 d14 d15
piece p30 size 1 needs 1 on d9 d10 d11 d14 d15
piece p31 size 2 needs 3 on d0 d1 d2 d3 d4 d5
piece p32 size 3 needs 1 on d0 d3 d4 d5
piece p33 size 4 needs 1 on d0 d1 d2 d3 d6
piece p34 size 5 needs 3 on d0 d1 d3 d4 d5 d6 d7
piece p35 size 1 needs 3 on d0 d1 d2 d4 d5 d7
piece p36 size 2 needs 1 on d8 d9 d10 d11 d14
piece p37 size 3 needs 1 on d0 d2 d6 d7
piece p38 size 4 needs 1 on d8 d9 d10 d13 d15
piece p39 size 5 needs 2 on d8 d9 d10 d12 d13
piece p40 size 1 needs 1 on d8 d10 d13 d14 d15
piece p41 size 2 needs 2 on d1 d2 d3 d4 d5 d7
piece p42 size 3 needs 1 on d2 d3 d4 d6 d7
piece p43 size 4 needs 1 on d8 d9 d10 d12 d14
piece p44 size 5 needs 3 on d0 d1 d2 d3 d5 d6 d7
piece p45 size 1 needs 1 on d9 d10 d11 d12 d13
piece p46 size 2 needs 2 on d8 d9 d10 d12 d13 d14
piece p47 size 3 needs 1 on d9 d11 d12 d14 d15
piece p48 size 4 needs 1 on d0 d1 d4 d5
piece p49 size 5 needs 2 on d1 d2 d3 d5 d6 d7
piece p50 size 1 needs 1 on d8 d12 d14 d15
piece p51 size 2 needs 1 on d0 d4 d5 d6 d7
piece p52 size 3 needs 1 on d8 d9 d10 d15
piece p53 size 4 needs 2 on d0 d2 d3 d4 d5 d6
piece p54 size 5 needs 1 on d1 d2 d3 d6 d7
piece p55 size 1 needs 3 on d8 d10 d12 d13 d14 d15
piece p56 size 2 needs 1 on d1 d2 d3 d4 d5
piece p57 size 3 needs 2 on d9 d10 d11 d12 d13 d14
piece p58 size 4 needs 2 on d0 d1 d4 d5 d6
piece p59 size 5 needs 1 on d8 d11 d13 d14
piece p60 size 1 needs 2 on d0 d1 d3 d5 d6
piece p61 size 2 needs 2 on d8 d9 d10 d13 d14 d15
piece p62 size 3 needs 1 on d1 d2 d3 d4 d7
piece p63 size 4 needs 1 on d8 d10 d12 d13 d14
piece p64 size 5 needs 1 on d8 d9 d10 d13 d14
piece p65 size 1 needs 2 on d0 d2 d4 d5 d6
piece p66 size 2 needs 2 on d8 d9 d10 d11 d14
piece p67 size 3 needs 1 on d0 d1 d2 d4 d7
piece p68 size 4 needs 3 on d0 d1 d4 d5 d6 d7
piece p69 size 5 needs 2 on d0 d3 d4 d5 d7
piece p70 size 1 needs 1 on d1 d3 d4 d5 d7
piece p71 size 2 needs 3 on d8 d10 d11 d12 d13 d15
piece p72 size 3 needs 3 on d0 d2 d3 d4 d5 d6 d7
piece p73 size 4 needs 2 on d0 d1 d2 d3 d4 d6
piece p74 size 5 needs 2 on d0 d1 d3 d4 d5 d7
piece p75 size 1 needs 3 on d8 d9 d10 d12 d13 d15
piece p76 size 2 needs 2 on d8 d9 d10 d11 d13 d15
piece p77 size 3 needs 1 on d8 d11 d12 d13
piece p78 size 4 needs 2 on d0 d2 d3 d4 d6
piece p79 size 5 needs 3 on d0 d1 d2 d3 d4 d6 d7
piece p80 size 1 needs 2 on d0 d1 d3 d5 d6 d7
piece p81 size 2 needs 2 on d0 d2 d3 d4 d7
piece p82 size 3 needs 2 on d9 d10 d11 d12 d13 d15
piece p83 size 4 needs 2 on d8 d9 d10 d11 d12 d15
piece p84 size 5 needs 1 on d0 d2 d4 d5
piece p85 size 1 needs 1 on d10 d12 d13 d14 d15
piece p86 size 2 needs 1 on d9 d10 d11 d13 d14
piece p87 size 3 needs 2 on d0 d1 d2 d5 d6
piece p88 size 4 needs 2 on d0 d1 d2 d3 d4 d7
piece p89 size 5 needs 2 on d0 d1 d4 d6 d7
piece p90 size 1 needs 2 on d0 d2 d3 d6 d7
piece p91 size 2 needs 1 on d0 d2 d5 d7
piece p92 size 3 needs 1 on d10 d11 d12 d13 d14
piece p93 size 4 needs 1 on d0 d5 d6 d7
piece p94 size 5 needs 1 on d8 d9 d10 d12
piece p95 size 1 needs 2 on d8 d9 d10 d11 d13
piece p96 size 2 needs 2 on d8 d9 d11 d12 d15
piece p97 size 3 needs 1 on d8 d9 d11 d12 d13
piece p98 size 4 needs 2 on d8 d11 d12 d13 d14
piece p99 size 5 needs 1 on d0 d3 d5 d6 d7
piece p100 size 1 needs 3 on d0 d2 d3 d4 d5 d7
piece p101 size 2 needs 3 on d8 d10 d11 d12 d14 d15
piece p102 size 3 needs 2 on d8 d9 d11 d12 d13 d14
piece p103 size 4 needs 2 on d0 d1 d2 d3 d4
piece p104 size 5 needs 2 on d0 d2 d3 d5 d7
piece p105 size 1 needs 2 on d0 d1 d2 d4 d5 d6
piece p106 size 2 needs 2 on d8 d9 d10 d11 d15
piece p107 size 3 needs 1 on d8 d11 d12 d15
piece p108 size 4 needs 2 on d9 d10 d11 d12 d14 d15
piece p109 size 5 needs 1 on d0 d1 d4 d5 d6
piece p110 size 1 needs 2 on d0 d2 d5 d6 d7
piece p111 size 2 needs 1 on d8 d10 d11 d13 d15
piece p112 size 3 needs 1 on d0 d4 d5 d7
piece p113 size 4 needs 2 on d8 d10 d11 d13 d14 d15
piece p114 size 5 needs 2 on d0 d1 d2 d3 d5 d6
piece p115 size 1 needs 1 on d0 d2 d3 d4
piece p116 size 2 needs 2 on d8 d9 d11 d12 d14
piece p117 size 3 needs 2 on d8 d9 d10 d12 d13 d15
piece p118 size 4 needs 1 on d8 d9 d10 d14 d15
piece p119 size 5 needs 2 on d0 d1 d2 d3 d6 d7
piece p120 size 1 needs 2 on d8 d9 d10 d14 d15
piece p121 size 2 needs 2 on d0 d1 d2 d3 d5 d7
piece p122 size 3 needs 1 on d0 d1 d5 d7
piece p123 size 4 needs 1 on d1 d2 d4 d5 d6
piece p124 size 5 needs 1 on d8 d10 d11 d13 d14
piece p125 size 1 needs 1 on d0 d1 d2 d6 d7
piece p126 size 2 needs 1 on d2 d4 d5 d6 d7
piece p127 size 3 needs 2 on d0 d1 d2 d3 d6
piece p128 size 4 needs 2 on d0 d2 d4 d6 d7
piece p129 size 5 needs 2 on d8 d11 d12 d13 d15
piece p130 size 1 needs 3 on d0 d1 d2 d5 d6 d7
piece p131 size 2 needs 1 on d8 d9 d11 d13
piece p132 size 3 needs 2 on d0 d1 d3 d4 d5
piece p133 size 4 needs 2 on d8 d10 d11 d12 d15
piece p134 size 5 needs 2 on d0 d3 d4 d5 d6 d7
piece p135 size 1 needs 2 on d8 d9 d10 d12 d15
piece p136 size 2 needs 1 on d0 d1 d5 d6 d7
piece p137 size 3 needs 1 on d8 d9 d11 d13 d15
piece p138 size 4 needs 2 on d0 d3 d4 d6 d7
piece p139 size 5 needs 2 on d0 d1 d2 d3 d5
piece p140 size 1 needs 1 on d8 d10 d12 d13 d15
piece p141 size 2 needs 2 on d8 d10 d11 d13 d14
piece p142 size 3 needs 1 on d9 d11 d12 d13 d14
piece p143 size 4 needs 2 on d0 d1 d4 d5 d6 d7
piece p144 size 5 needs 1 on d0 d2 d3 d4 d5
piece p145 size 1 needs 3 on d8 d9 d10 d11 d13 d14
piece p146 size 2 needs 1 on d8 d10 d11 d12 d13
piece p147 size 3 needs 2 on d8 d10 d11 d12 d13 d14
piece p148 size 4 needs 1 on d0 d2 d3 d5 d7
piece p149 size 5 needs 2 on d8 d9 d12 d14 d15
piece p150 size 1 needs 3 on d8 d9 d10 d11 d12 d13 d14
piece p151 size 2 needs 2 on d0 d1 d3 d5 d7
piece p152 size 3 needs 1 on d8 d11 d12 d14 d15
piece p153 size 4 needs 1 on d10 d11 d12 d13 d15
piece p154 size 5 needs 1 on d8 d11 d12 d14
piece p155 size 1 needs 1 on d0 d3 d5 d7
piece p156 size 2 needs 3 on d8 d10 d11 d13 d14 d15
piece p157 size 3 needs 1 on d0 d2 d3 d5
piece p158 size 4 needs 1 on d0 d1 d2 d3 d7
piece p159 size 5 needs 1 on d1 d3 d5 d6 d7
piece p160 size 1 needs 2 on d0 d1 d2 d4 d7
piece p161 size 2 needs 1 on d1 d2 d3 d5 d6
piece p162 size 3 needs 1 on d0 d2 d4 d7
piece p163 size 4 needs 1 on d0 d1 d2 d4 d6
piece p164 size 5 needs 3 on d8 d9 d10 d11 d12 d14
piece p165 size 1 needs 1 on d9 d10 d13 d14 d15
piece p166 size 2 needs 2 on d8 d9 d10 d11 d14 d15
piece p167 size 3 needs 2 on d0 d3 d4 d5 d6
piece p168 size 4 needs 1 on d8 d11 d12 d13 d15
piece p169 size 5 needs 3 on d8 d9 d10 d11 d12 d14 d15
piece p170 size 1 needs 1 on d9 d10 d11 d12 d14
piece p171 size 2 needs 3 on d9 d10 d11 d12 d13 d14 d15
piece p172 size 3 needs 3 on d8 d9 d10 d12 d13 d14 d15
piece p173 size 4 needs 2 on d8 d10 d11 d13 d15
piece p174 size 5 needs 3 on d0 d1 d2 d3 d5 d7
piece p175 size 1 needs 1 on d8 d10 d13 d15
piece p176 size 2 needs 1 on d1 d2 d4 d6 d7
piece p177 size 3 needs 2 on d0 d2 d4 d5 d7
piece p178 size 4 needs 3 on d8 d9 d12 d13 d14 d15
piece p179 size 5 needs 1 on d3 d4 d5 d6 d7
piece p180 size 1 needs 2 on d1 d2 d4 d5 d6 d7
piece p181 size 2 needs 1 on d8 d9 d10 d13
piece p182 size 3 needs 1 on d9 d10 d12 d13 d15
piece p183 size 4 needs 1 on d1 d4 d5 d6 d7
piece p184 size 5 needs 1 on d0 d2 d4 d6 d7
piece p185 size 1 needs 1 on d0 d1 d2 d3 d5
piece p186 size 2 needs 3 on d0 d2 d3 d4 d6 d7
piece p187 size 3 needs 3 on d8 d9 d10 d11 d13 d14 d15
piece p188 size 4 needs 2 on d0 d1 d2 d6 d7
piece p189 size 5 needs 2 on d0 d4 d5 d6 d7
piece p190 size 1 needs 2 on d8 d12 d13 d14 d15
piece p191 size 2 needs 3 on d8 d9 d11 d12 d13 d15
piece p192 size 3 needs 1 on d8 d11 d13 d14 d15
piece p193 size 4 needs 2 on d8 d10 d11 d14 d15
piece p194 size 5 needs 3 on d0 d1 d2 d4 d5 d6 d7
piece p195 size 1 needs 3 on d8 d9 d10 d11 d12 d13 d15
piece p196 size 2 needs 1 on d8 d9 d10 d11
piece p197 size 3 needs 1 on d2 d3 d4 d5 d7
piece p198 size 4 needs 2 on d8 d11 d12 d13 d14 d15
piece p199 size 5 needs 1 on d0 d1 d3 d7
piece p200 size 1 needs 3 on d0 d1 d2 d4 d5 d6
piece p201 size 2 needs 1 on d0 d1 d3 d6
piece p202 size 3 needs 1 on d8 d11 d13 d15
piece p203 size 4 needs 1 on d0 d1 d2 d5 d7
piece p204 size 5 needs 1 on d0 d1 d2 d7
piece p205 size 1 needs 1 on d8 d9 d10 d11 d12
piece p206 size 2 needs 2 on d0 d1 d3 d4 d6 d7
piece p207 size 3 needs 2 on d8 d9 d11 d14 d15
piece p208 size 4 needs 1 on d8 d9 d10 d14
piece p209 size 5 needs 2 on d0 d1 d5 d6 d7
piece p210 size 1 needs 2 on d8 d9 d10 d12 d14 d15
piece p211 size 2 needs 3 on d0 d1 d2 d3 d6 d7
piece p212 size 3 needs 2 on d8 d11 d12 d14 d15
piece p213 size 4 needs 2 on d0 d1 d2 d3 d7
piece p214 size 5 needs 1 on d8 d10 d11 d13
piece p215 size 1 needs 2 on d8 d9 d11 d13 d14 d15
piece p216 size 2 needs 1 on d9 d10 d12 d13 d14
piece p217 size 3 needs 1 on d0 d3 d6 d7
piece p218 size 4 needs 3 on d8 d11 d12 d13 d14 d15
piece p219 size 5 needs 2 on d8 d10 d12 d13 d14
piece p220 size 1 needs 1 on d8 d10 d11 d12 d14
piece p221 size 2 needs 1 on d8 d9 d11 d14
piece p222 size 3 needs 1 on d8 d10 d11 d12
piece p223 size 4 needs 1 on d8 d9 d12 d14 d15
piece p224 size 5 needs 1 on d0 d3 d4 d5 d7
piece p225 size 1 needs 1 on d0 d1 d2 d3
piece p226 size 2 needs 2 on d8 d9 d10 d11 d12 d13
piece p227 size 3 needs 1 on d8 d13 d14 d15
piece p228 size 4 needs 1 on d0 d1 d2 d6
piece p229 size 5 needs 2 on d8 d10 d11 d12 d14
piece p230 size 1 needs 3 on d8 d9 d10 d12 d13 d14
piece p231 size 2 needs 2 on d9 d11 d12 d13 d14 d15
piece p232 size 3 needs 2 on d8 d9 d10 d11 d12 d14
piece p233 size 4 needs 1 on d8 d10 d14 d15
piece p234 size 5 needs 3 on d8 d9 d11 d13 d14 d15
piece p235 size 1 needs 1 on d8 d9 d11 d12
piece p236 size 2 needs 2 on d0 d2 d3 d5 d6
piece p237 size 3 needs 1 on d0 d1 d4 d6 d7
piece p238 size 4 needs 3 on d0 d1 d2 d3 d4 d6
piece p239 size 5 needs 2 on d0 d1 d2 d3 d4 d5
piece p240 size 1 needs 3 on d0 d1 d3 d4 d6 d7
piece p241 size 2 needs 3 on d0 d1 d2 d3 d4 d5 d7
piece p242 size 3 needs 3 on d8 d10 d11 d12 d13 d14
piece p243 size 4 needs 1 on d0 d1 d3 d4
piece p244 size 5 needs 3 on d8 d9 d10 d11 d13 d15
piece p245 size 1 needs 1 on d8 d9 d11 d12 d15
piece p246 size 2 needs 1 on d8 d12 d13 d15
piece p247 size 3 needs 2 on d2 d3 d4 d5 d6 d7
piece p248 size 4 needs 1 on d1 d2 d4 d5 d7
piece p249 size 5 needs 2 on d8 d9 d10 d11 d12
piece p250 size 1 needs 1 on d0 d1 d2 d4 d5
piece p251 size 2 needs 1 on d0 d2 d4 d5 d6
piece p252 size 3 needs 2 on d0 d2 d3 d4 d5
piece p253 size 4 needs 1 on d0 d2 d4 d6
piece p254 size 5 needs 1 on d0 d1 d2 d5
piece p255 size 1 needs 2 on d8 d9 d10 d12 d14
piece p256 size 2 needs 2 on d8 d10 d11 d12 d13
piece p257 size 3 needs 1 on d9 d11 d13 d14 d15
piece p258 size 4 needs 2 on d10 d11 d12 d13 d14 d15
piece p259 size 5 needs 3 on d0 d1 d2 d3 d4 d7
piece p260 size 1 needs 1 on d8 d9 d10 d11 d13
piece p261 size 2 needs 3 on d0 d1 d3 d4 d5 d6
piece p262 size 3 needs 3 on d8 d9 d10 d12 d14 d15
piece p263 size 4 needs 1 on d9 d12 d13 d14 d15
piece p264 size 5 needs 3 on d8 d9 d11 d12 d13 d14
piece p265 size 1 needs 1 on d8 d12 d13 d14 d15
piece p266 size 2 needs 2 on d0 d2 d3 d4 d5 d7
piece p267 size 3 needs 1 on d0 d1 d3 d5 d7
piece p268 size 4 needs 3 on d8 d9 d10 d11 d12 d15
piece p269 size 5 needs 3 on d0 d1 d2 d4 d6 d7
piece p270 size 1 needs 1 on d8 d10 d11 d14 d15
piece p271 size 2 needs 1 on d0 d1 d2 d3 d4
piece p272 size 3 needs 3 on d0 d1 d3 d5 d6 d7
piece p273 size 4 needs 3 on d0 d1 d2 d3 d5 d6
piece p274 size 5 needs 3 on d0 d2 d4 d5 d6 d7
piece p275 size 1 needs 1 on d0 d2 d3 d6 d7
piece p276 size 2 needs 1 on d11 d12 d13 d14 d15
piece p277 size 3 needs 2 on d8 d9 d10 d13 d14
piece p278 size 4 needs 2 on d0 d1 d2 d5 d7
piece p279 size 5 needs 1 on d9 d10 d11 d12 d15
piece p280 size 1 needs 1 on d8 d9 d11 d15
piece p281 size 2 needs 1 on d8 d12 d13 d14
piece p282 size 3 needs 1 on d0 d1 d3 d5
piece p283 size 4 needs 3 on d1 d2 d3 d4 d5 d6 d7
piece p284 size 5 needs 2 on d0 d1 d3 d4 d7
piece p285 size 1 needs 2 on d0 d1 d2 d4 d5 d7
piece p286 size 2 needs 1 on d8 d10 d11 d12 d15
piece p287 size 3 needs 2 on d8 d9 d13 d14 d15
piece p288 size 4 needs 1 on d0 d4 d6 d7
piece p289 size 5 needs 1 on d2 d3 d4 d5 d6
piece p290 size 1 needs 1 on d0 d2 d3 d6
piece p291 size 2 needs 2 on d0 d1 d3 d4 d5 d6
piece p292 size 3 needs 1 on d0 d1 d4 d7
piece p293 size 4 needs 3 on d0 d2 d3 d5 d6 d7
piece p294 size 5 needs 1 on d8 d9 d12 d13 d14
piece p295 size 1 needs 2 on d0 d2 d4 d5 d6 d7
piece p296 size 2 needs 1 on d0 d1 d3 d5 d6
piece p297 size 3 needs 3 on d0 d3 d4 d5 d6 d7
piece p298 size 4 needs 1 on d9 d11 d12 d13 d15
piece p299 size 5 needs 1 on d0 d1 d4 d6
piece p300 size 1 needs 1 on d7 d8 d14
piece p301 size 2 needs 2 on d16 d17 d18
