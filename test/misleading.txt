# Two locks are enough to lose nothing, but merging free pairs of them stops at three.
# src/model.tests embeds this design, and searches.sh makes larger ones from it.
routine a
  writes x
  reads y z
  takes 222us
routine b
  reads w x z
  writes y
  takes 158us
routine c
  reads x
  writes w
  takes 404us
routine d
  reads x y
  writes z
  takes 157us
routine e
  reads z
  writes y
  takes 494us
thread t
  calls c every 4ms
  calls d every 13ms
thread u
  calls e every 14ms
thread v
  calls a every 1ms
  calls b every 31ms
