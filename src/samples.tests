// Trails that the tests of several subjects share.

// A main path alone, with turns, landmarks and named ways.
pub const hill = """
  trail Over the hill
  place Aldea
    walk 600 m, bearing 0 to 10, up 40 m, on the lane
      landmark 100 m, left, a well
  junction
    side 280
    walk 400 m, bearing 20, up 10 m, on the lane
  place Barrio
    walk 250 m, bearing 15 to 350, on the track
      landmark 50 m, here, a gate
  junction the cross
    walk 1500 m, bearing 80, up 5 m, down 120 m, on the track
  junction
    walk 50 m, bearing 40
  place Castro

  """

// Alternatives that overlap or meet, and a side trip. It has no beds.
pub const valley = """
  trail Along the valley
  place Aldea
    walk 1000 m, bearing 90
  place Barrio
    walk 1000 m, bearing 90
  place Castro
    walk 1000 m, bearing 90
  place Dehesa

  alternative Ridge
  from Aldea
    walk 800 m, bearing 0 to 90, up 300 m
  place Alto
    walk 1700 m, bearing 100 to 180, down 300 m
  to Castro

  alternative Río
  from Barrio
    walk 2100 m, bearing 180 to 0
  to Dehesa

  alternative Meadow
  from Castro
    walk 1200 m, bearing 170 to 10
  to Dehesa

  alternative Chapel
  from Barrio
    walk 150 m, bearing 0, on the steps
  place the chapel
    walk 150 m, bearing 180, on the steps
  to Barrio
  """

// Several days long, with beds on the main path and on an alternative.
pub const long_way = """
  trail The long way
  place Aldea
    walk 6000 m, bearing 0, up 100 m, on the lane
  place Borda
    beds
    walk 5000 m, bearing 0, up 200 m, on the lane
      landmark 1000 m, left, a well
  junction the cross
    walk 3000 m, bearing 90, down 50 m, on the track
  place Castro
    beds
    walk 9500 m, bearing 90, down 150 m, on the track
  place Dehesa
    beds
    walk 2500 m, bearing 0, on the road
  place Ermida
    beds
    walk 6000 m, bearing 0, up 30 m, on the road
  place Fonte

  alternative By the river
  from Borda
    walk 4000 m, bearing 90, down 20 m, on the towpath
  place Molino
    beds
    side 20
    walk 5000 m, bearing 0, up 170 m, on the towpath
  to Castro

  alternative Hermitage
  from Castro
    walk 2000 m, bearing 0, up 80 m
  place San Roque
    walk 2000 m, bearing 180, down 80 m
  to Castro
  """

// Its alternatives aren't in the trail's order, and one is described from its far end.
pub const sea = """
  trail Three ways to the sea
  place Aldea
    walk 2000 m, bearing 90, up 40 m
  place Borda
    beds
    walk 1500 m, bearing 90
  place Castro
    walk 2500 m, bearing 90, down 60 m
  place Dorna

  alternative Marsh
  from Dorna
    walk 4300 m, bearing 200 to 350, up 70 m, down 10 m
  to Borda

  alternative Ridge
  from Aldea
    walk 1800 m, bearing 0 to 80, up 300 m
  place Alto
    beds
    walk 2400 m, bearing 100 to 170, down 260 m
  to Castro

  alternative Spring
  from Castro
    walk 250 m, bearing 30, up 15 m
  junction the spring
    walk 250 m, bearing 210, down 15 m
  to Castro
  """
