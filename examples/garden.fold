# Six pictures on one sheet. Without its slits, they couldn't be this scattered.
sheet 4x4
slit 1,0 1,2
slit 3,2 3,4
scatter 4

color # #22223b
color r #e63946
color p #ffd6e0
color y #ffd23f
color o #f77f00
color g #2a9d4b
color l #d8f3dc
color b #7f4f24
color s #a9def9
color n #1d4e89
color v #5a3e99
color c #fff3c4

picture butterfly 3x3
  vvvvvvvvvvvvvvvvvv
  vvvvvvcvvvvcvvvvvv
  vvooovvcvvcvvooovv
  voooooovccvoooooov
  vooyyoovbbvooyyoov
  vooy.yoobbooy.yoov
  vooyyyoobbooyyyoov
  vvoooooobboooooovv
  vvvooooobbooooovvv
  vvvvvpppbbpppvvvvv
  vvvpppppbbpppppvvv
  vvpprrppbbpprrppvv
  vvpprrppbbpprrppvv
  vvpppppvbbvpppppvv
  vvvpppvvbbvvpppvvv
  vvvvvvvvvvvvvvvvvv
  vgvvvgvvvvvvgvvvgv
  gggggggggggggggggg

picture heart 2x2
  pppppppppppp
  pppppppppppp
  pprrrpprrrpp
  prr.rrrrrrrp
  pr.rrrrrrrrp
  prrrrrrrrrrp
  prrrrrrrrrrp
  pprrrrrrrrpp
  ppprrrrrrppp
  pppprrrrpppp
  ppppprrppppp
  pppppppppppp

picture tree 2x2
  cccccccccccc
  ccccggggcccc
  ccggggggrgcc
  cggrgggggggc
  cgggggrggggc
  cggggggggrgc
  ccgrggggggcc
  cccggbbggccc
  cccccbbccccc
  cccccbbccccc
  ccccbbbbcrcc
  gggggggggggg

picture fish 2x2
  nnnnnnnnnnsn
  nnnnnnnnnnnn
  nnnnnyynnnns
  nnnnooooonnn
  ynno.oo.oonn
  yyoo.oo.#oon
  yyoo.oo.ooon
  ynno.oo.oonn
  nnnnooooonnn
  ngnnnyynnnnn
  ngnnnnnnngnn
  nggnnnnnggnn

picture sun 2x2
  sssssoosssss
  sossssssssos
  ssssyyyyssss
  sssyyyyyysss
  ssyy#yy#yyss
  osyyyyyyyyso
  osy#yyyy#yso
  ssyy####yyss
  sssyyyyyysss
  ssssyyyyssss
  sossssssssos
  sssssoosssss

picture mushroom 2x2
  llllllllllll
  llllrrrrllll
  llrr..rrrrll
  lrrr..rrr.rl
  lrrrrrrrrrrl
  lr.rrrr..rrl
  lrrrrrrrrrrl
  llllbccbllll
  llllbccbllll
  lgllbccbllll
  lgllbccbllgl
  gggggggggggg
