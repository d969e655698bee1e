import ./sheet

// Small enough to work out by hand. Lan and Tuấn toss for Giữa. If Lan loses, she takes Cửa at
// once. If she wins, Cửa goes to whichever of Lan and Bình opens the second round.
const three = """
  positions: Giữa, Nóc, Cửa, Cuối
  workshop: Lan
  needs: 2
  prefers: Giữa, Cửa
  workshop: Bình
  needs: 2
  prefers: Nóc, Cửa
  workshop: Tuấn
  needs: 1
  prefers: Nóc, Giữa
  too tall for: Nóc
  """

test "a workshop's chances cover every position, and its risks" {
  expect report(sheet.read(three)).starts_with("""
    3 workshops, 4 positions, 6 equally likely choosing orders.

    EACH WORKSHOP'S CHANCES

    Lan needs 2                straight  back-and-forth
      1. Giữa               1/2   50.0%     1/2   50.0%
      2. Cửa                5/6   83.3%     2/3   66.7%
      -  Nóc (not listed)     0    0.0%       0    0.0%
      -  Cuối (not listed)    0    0.0%       0    0.0%
      Gets fewer than 2     2/3   66.7%     5/6   83.3%
      Gets nothing            0    0.0%       0    0.0%

    Bình needs 2               straight  back-and-forth
      1. Nóc                  1  100.0%       1  100.0%
      2. Cửa                1/6   16.7%     1/3   33.3%
      -  Giữa (not listed)    0    0.0%       0    0.0%
      -  Cuối (not listed)    0    0.0%       0    0.0%
      Gets fewer than 2     5/6   83.3%     2/3   66.7%
      Gets nothing            0    0.0%       0    0.0%

    Tuấn needs 1               straight  back-and-forth
      1. Giữa               1/2   50.0%     1/2   50.0%
      -  Nóc (too tall)       0    0.0%       0    0.0%
      -  Cửa (not listed)     0    0.0%       0    0.0%
      -  Cuối (not listed)    0    0.0%       0    0.0%
      Gets nothing          1/2   50.0%     1/2   50.0%
    """)
}

test "a position's chances add up to all of the orders" {
  expect report(sheet.read(three)).contains("""
    EACH POSITION'S CHANCES, WITH STRAIGHT TURNS
    In how many orders it goes to each workshop, out of 6.

    Position  Lan  Bình  Tuấn  (empty)  (total)
    Giữa        3     0     3        0        6
    Nóc         0     6     0        0        6
    Cửa         5     1     0        0        6
    Cuối        0     0     0        6        6

    EACH POSITION'S CHANCES, WITH BACK-AND-FORTH TURNS
    In how many orders it goes to each workshop, out of 6.

    Position  Lan  Bình  Tuấn  (empty)  (total)
    Giữa        3     0     3        0        6
    Nóc         0     6     0        0        6
    Cửa         4     2     0        0        6
    Cuối        0     0     0        6        6
    """)
}
