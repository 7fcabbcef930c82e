trail Over the hill
place Aldea
  walk 600 m, bearing 0 to 10, up 40 m, on the lane
    landmark 100 m, left, a well
junction
  side 280
  walk 400 m, bearing 20, up 10 m, on the lane
junction the cross
  walk 1500 m, bearing 110 to 80, down 120 m, on the track
place Castro

alternative By the river
from Aldea
  walk 1300 m, bearing 70 to 340, up 55 m, down 5 m
to the cross
