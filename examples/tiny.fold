sheet 2x2
slit 0,1 1,1
color r #e63946

picture arrow 2x1
  ....r.
  rrrrrr
  ....r.

picture tee 1x1
  ###
  .#.
  .#.
