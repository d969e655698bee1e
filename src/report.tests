import ./samples { protected_village }
import ./sheet

// Small enough to work out by hand. Lan and Tuấn toss for Giữa. If Lan loses, she takes Cửa at
// once. If she wins, Cửa goes to whichever of Lan and Bình opens the second round.
const three = """
  positions: Giữa, Nóc, Cửa, Cuối
  workshop: Lan
  needs: 2
  prefers: Giữa, Cửa
  workshop: Bình
  needs: 2
  prefers: Nóc, Cửa
  workshop: Tuấn
  needs: 1
  prefers: Nóc, Giữa
  too tall for: Nóc
  """

test "a workshop's chances cover every position, and its risks" {
  expect report(sheet.read(three)).starts_with("""
    3 workshops, 4 positions, 6 equally likely choosing orders.

    EACH WORKSHOP'S CHANCES

    Lan needs 2                straight  back-and-forth
      1. Giữa               1/2   50.0%     1/2   50.0%
      2. Cửa                5/6   83.3%     2/3   66.7%
      -  Nóc (not listed)     0    0.0%       0    0.0%
      -  Cuối (not listed)    0    0.0%       0    0.0%
      Gets fewer than 2     2/3   66.7%     5/6   83.3%
      Gets nothing            0    0.0%       0    0.0%

    Bình needs 2               straight  back-and-forth
      1. Nóc                  1  100.0%       1  100.0%
      2. Cửa                1/6   16.7%     1/3   33.3%
      -  Giữa (not listed)    0    0.0%       0    0.0%
      -  Cuối (not listed)    0    0.0%       0    0.0%
      Gets fewer than 2     5/6   83.3%     2/3   66.7%
      Gets nothing            0    0.0%       0    0.0%

    Tuấn needs 1               straight  back-and-forth
      1. Giữa               1/2   50.0%     1/2   50.0%
      -  Nóc (too tall)       0    0.0%       0    0.0%
      -  Cửa (not listed)     0    0.0%       0    0.0%
      -  Cuối (not listed)    0    0.0%       0    0.0%
      Gets nothing          1/2   50.0%     1/2   50.0%
    """)
}

test "a position's chances add up to all of the orders" {
  expect report(sheet.read(three)).contains("""
    EACH POSITION'S CHANCES, WITH STRAIGHT TURNS
    In how many orders it goes to each workshop, out of 6.

    Position  Lan  Bình  Tuấn  (empty)  (total)
    Giữa        3     0     3        0        6
    Nóc         0     6     0        0        6
    Cửa         5     1     0        0        6
    Cuối        0     0     0        6        6

    EACH POSITION'S CHANCES, WITH BACK-AND-FORTH TURNS
    In how many orders it goes to each workshop, out of 6.

    Position  Lan  Bình  Tuấn  (empty)  (total)
    Giữa        3     0     3        0        6
    Nóc         0     6     0        0        6
    Cửa         4     2     0        0        6
    Cuối        0     0     0        6        6
    """)
}

test "the two ways are compared for the village, and for each workshop" {
  expect report(sheet.read(three)).ends_with("""
    THE TWO WAYS COMPARED

                                      straight  back-and-forth
    Workshops left short, on average         2               2
    Positions left empty, on average         1               1
    Cases of clear envy                      0               0
    Cases of possible envy                   0               0

    The better way for each workshop, by its own ranking:
      Lan   straight
      Bình  back-and-forth
      Tuấn  no difference

    """)
}

test "the ways can differ in how many go short, and in how much stays empty" {
  // Lan's second position is c if she gets to it before Bình, who then goes short, and otherwise d.
  // Tuấn takes a in the three orders where he's before Lan, so that she takes c in the first round.
  // In the other three, she opens the second round twice by straight turns, and once otherwise.
  text = report(sheet.read("""
    positions: a, b, c, d
    workshop: Lan
    needs: 2
    prefers: a, c, d
    workshop: Bình
    needs: 2
    prefers: b, c
    workshop: Tuấn
    needs: 1
    prefers: a
    """))
  expect text.contains("""
                                        straight  back-and-forth
    Workshops left short, on average  4/3 (1.33)      7/6 (1.17)
    Positions left empty, on average  1/3 (0.33)      1/6 (0.17)
    """)
}

test "a workshop that gains and loses by each way is told where" {
  text = report(sheet.read("""
    positions: a, b, c, d
    workshop: Lan
    needs: 2
    prefers: b, d, a, c
    workshop: Bình
    needs: 2
    prefers: b, a, c
    workshop: Tuấn
    needs: 2
    prefers: d
    """))
  expect text.contains("Lan   it depends: straight for its top 4, back-and-forth for its top 3\n")
}

test "a workshop whose risk alone changes isn't told that it makes no difference" {
  text = report(sheet.read("""
    positions: a, b, c, d, e
    workshop: Lan
    needs: 3
    prefers: c, e, b, d, a
    workshop: Bình
    needs: 2
    prefers: a, c
    workshop: Hương
    needs: 3
    prefers: d, a, e
    workshop: Tuấn
    needs: 1
    prefers: a, d, b, c, e
    """))
  expect text.contains("  Gets fewer than 3  19/24   79.2%     7/8   87.5%\n")
  expect text.contains(
    "Lan    the same chance of each position, but straight leaves it short less often\n"
  )
}

test "a workshop is warned if its better way leaves it short more often" {
  text = report(sheet.read("""
    positions: a, b, c, d, e, f
    workshop: Lan
    needs: 3
    prefers: f, c, b, d, e
    workshop: Bình
    needs: 4
    prefers: c, b, d, f, a, e
    workshop: Hương
    needs: 3
    prefers: c
    workshop: Tuấn
    needs: 3
    prefers: b, a
    """))
  expect text.contains("  Gets fewer than 3  11/12   91.7%       1  100.0%\n")
  expect text.contains("Lan    back-and-forth, but straight leaves it short less often\n")
}

test "grounds for envy are listed with their figures, or there are none" {
  expect report(sheet.read(three))
    .contains("With straight turns: none.\n\nWith back-and-forth turns: none.\n")

  text = report(sheet.read("""
    positions: a, b, c
    workshop: Tuấn
    needs: 3
    prefers: a
    workshop: Lan
    needs: 3
    prefers: b, c, a
    workshop: Bình
    needs: 2
    prefers: b, a, c
    """))
  expect text.contains("""
    With straight turns:
      Workshop  Envies  Grounds   Of its  It gets     Neighbor gets
      Bình      Tuấn    possible  top 2   2/3 (0.67)  5/6 (0.83)
      Bình      Lan     possible  top 3   1           7/6 (1.17)

    With back-and-forth turns:
      Workshop  Envies  Grounds   Of its  It gets     Neighbor gets
      Lan       Bình    clear     top 3   1           7/6 (1.17)
      Bình      Tuấn    possible  top 2   2/3 (0.67)  5/6 (0.83)
    """)
  expect text.contains("""
    Cases of clear envy                      0               1
    Cases of possible envy                   2               1
    """)
}

test "a chance that's one order short of certain isn't shown as 1.00" {
  text = """
    positions: Cửa, Đáy, Giữa, Vách, Nóc

    workshop: Lan
    needs: 1
    prefers: Vách, Giữa

    workshop: Bình
    needs: 1
    prefers: Nóc, Cửa, Vách, Đáy

    workshop: Hương
    needs: 1
    prefers: Giữa

    workshop: Tuấn
    needs: 1
    prefers: Đáy, Nóc

    workshop: Đức
    needs: 1
    prefers: Đáy

    workshop: Mai
    needs: 1
    prefers: Nóc, Cửa
    """
  expect report(sheet.read(text)) == """
    6 workshops, 5 positions, 720 equally likely choosing orders.

    EACH WORKSHOP'S CHANCES

    Lan needs 1                    straight   back-and-forth
      1. Vách               119/120   99.2%  119/120   99.2%
      2. Giữa                 1/720    0.1%    1/720    0.1%
      -  Cửa (not listed)         0    0.0%        0    0.0%
      -  Đáy (not listed)         0    0.0%        0    0.0%
      -  Nóc (not listed)         0    0.0%        0    0.0%
      Gets nothing            1/144    0.7%    1/144    0.7%

    Bình needs 1                   straight   back-and-forth
      1. Nóc                  11/24   45.8%    11/24   45.8%
      2. Cửa                    1/2   50.0%      1/2   50.0%
      3. Vách                 1/120    0.8%    1/120    0.8%
      4. Đáy                      0    0.0%        0    0.0%
      -  Giữa (not listed)        0    0.0%        0    0.0%
      Gets nothing             1/30    3.3%     1/30    3.3%

    Hương needs 1                  straight   back-and-forth
      1. Giữa               719/720   99.9%  719/720   99.9%
      -  Cửa (not listed)         0    0.0%        0    0.0%
      -  Đáy (not listed)         0    0.0%        0    0.0%
      -  Vách (not listed)        0    0.0%        0    0.0%
      -  Nóc (not listed)         0    0.0%        0    0.0%
      Gets nothing            1/720    0.1%    1/720    0.1%

    Tuấn needs 1                   straight   back-and-forth
      1. Đáy                    1/2   50.0%      1/2   50.0%
      2. Nóc                   1/12    8.3%     1/12    8.3%
      -  Cửa (not listed)         0    0.0%        0    0.0%
      -  Giữa (not listed)        0    0.0%        0    0.0%
      -  Vách (not listed)        0    0.0%        0    0.0%
      Gets nothing             5/12   41.7%     5/12   41.7%

    Đức needs 1                    straight   back-and-forth
      1. Đáy                    1/2   50.0%      1/2   50.0%
      -  Cửa (not listed)         0    0.0%        0    0.0%
      -  Giữa (not listed)        0    0.0%        0    0.0%
      -  Vách (not listed)        0    0.0%        0    0.0%
      -  Nóc (not listed)         0    0.0%        0    0.0%
      Gets nothing              1/2   50.0%      1/2   50.0%

    Mai needs 1                    straight   back-and-forth
      1. Nóc                  11/24   45.8%    11/24   45.8%
      2. Cửa                    1/2   50.0%      1/2   50.0%
      -  Đáy (not listed)         0    0.0%        0    0.0%
      -  Giữa (not listed)        0    0.0%        0    0.0%
      -  Vách (not listed)        0    0.0%        0    0.0%
      Gets nothing             1/24    4.2%     1/24    4.2%

    EACH POSITION'S CHANCES, WITH STRAIGHT TURNS
    In how many orders it goes to each workshop, out of 720.

    Position  Lan  Bình  Hương  Tuấn  Đức  Mai  (empty)  (total)
    Cửa         0   360      0     0    0  360        0      720
    Đáy         0     0      0   360  360    0        0      720
    Giữa        1     0    719     0    0    0        0      720
    Vách      714     6      0     0    0    0        0      720
    Nóc         0   330      0    60    0  330        0      720

    EACH POSITION'S CHANCES, WITH BACK-AND-FORTH TURNS
    In how many orders it goes to each workshop, out of 720.

    Position  Lan  Bình  Hương  Tuấn  Đức  Mai  (empty)  (total)
    Cửa         0   360      0     0    0  360        0      720
    Đáy         0     0      0   360  360    0        0      720
    Giữa        1     0    719     0    0    0        0      720
    Vách      714     6      0     0    0    0        0      720
    Nóc         0   330      0    60    0  330        0      720

    GROUNDS FOR ENVY
    A workshop has grounds if a neighbor averages more of its top choices than it
    does itself, counting no more than it needs. The grounds are clear if it is
    nowhere ahead of that neighbor. Otherwise they are possible, and depend on how
    much it values those choices.

    With straight turns:
      Workshop  Envies  Grounds   Of its  It gets         Neighbor gets
      Lan       Hương   possible  top 2   143/144 (0.99)  719/720 (>0.99)
      Bình      Lan     possible  top 3   29/30 (0.97)    119/120 (0.99)

    With back-and-forth turns:
      Workshop  Envies  Grounds   Of its  It gets         Neighbor gets
      Lan       Hương   possible  top 2   143/144 (0.99)  719/720 (>0.99)
      Bình      Lan     possible  top 3   29/30 (0.97)    119/120 (0.99)

    THE TWO WAYS COMPARED

                                      straight  back-and-forth
    Workshops left short, on average         1               1
    Positions left empty, on average         0               0
    Cases of clear envy                      0               0
    Cases of possible envy                   2               2

    The better way for each workshop, by its own ranking:
      Lan    no difference
      Bình   no difference
      Hương  no difference
      Tuấn   no difference
      Đức    no difference
      Mai    no difference

    """
}

test "the whole report follows the promise, and ends with what protection changes" {
  text = report(sheet.read("""
    positions: Đáy, Giữa, Nóc

    workshop: Lan
    needs: 1
    prefers: Đáy, Giữa, Nóc

    workshop: Bình
    needs: 1
    prefers: Giữa, Đáy
    too tall for: Giữa, Nóc
    protected: yes
    """))
  expect text == """
    2 workshops, 3 positions, 2 equally likely choosing orders.

    EACH WORKSHOP'S CHANCES

    Lan needs 1            straight  back-and-forth
      1. Đáy              0    0.0%       0    0.0%
      2. Giữa             1  100.0%       1  100.0%
      3. Nóc              0    0.0%       0    0.0%
      Gets nothing        0    0.0%       0    0.0%

    Bình needs 1           straight  back-and-forth
      1. Đáy              1  100.0%       1  100.0%
      -  Giữa (too tall)  0    0.0%       0    0.0%
      -  Nóc (too tall)   0    0.0%       0    0.0%
      Gets nothing        0    0.0%       0    0.0%

    EACH POSITION'S CHANCES, WITH STRAIGHT TURNS
    In how many orders it goes to each workshop, out of 2.

    Position  Lan  Bình  (empty)  (total)
    Đáy         0     2        0        2
    Giữa        2     0        0        2
    Nóc         0     0        2        2

    EACH POSITION'S CHANCES, WITH BACK-AND-FORTH TURNS
    In how many orders it goes to each workshop, out of 2.

    Position  Lan  Bình  (empty)  (total)
    Đáy         0     2        0        2
    Giữa        2     0        0        2
    Nóc         0     0        2        2

    GROUNDS FOR ENVY
    A workshop has grounds if a neighbor averages more of its top choices than it
    does itself, counting no more than it needs. The grounds are clear if it is
    nowhere ahead of that neighbor. Otherwise they are possible, and depend on how
    much it values those choices.

    With straight turns:
      Workshop  Envies  Grounds  Of its      It gets  Neighbor gets
      Lan       Bình    clear    top choice  0        1

    With back-and-forth turns:
      Workshop  Envies  Grounds  Of its      It gets  Neighbor gets
      Lan       Bình    clear    top choice  0        1

    THE TWO WAYS COMPARED

                                      straight  back-and-forth
    Workshops left short, on average         0               0
    Positions left empty, on average         1               1
    Cases of clear envy                      1               1
    Cases of possible envy                   0               0

    The better way for each workshop, by its own ranking:
      Lan   no difference
      Bình  no difference

    WHAT PROTECTION CHANGES
    Protected: Bình
    Positions promised: 1

    Risk of going short         straight  back-and-forth
      Lan, with protection     0    0.0%       0    0.0%
      Lan, without             0    0.0%       0    0.0%
      Bình, with protection    0    0.0%       0    0.0%
      Bình, without          1/2   50.0%     1/2   50.0%

    """
}

test "protection can cost a neighbor its full load, and give it grounds for envy" {
  expect report(sheet.read(protected_village)) == """
    4 workshops, 6 positions, 24 equally likely choosing orders.

    EACH WORKSHOP'S CHANCES

    Lan needs 2                     straight  back-and-forth
      1. Giữa dưới                 0    0.0%       0    0.0%
      2. Giữa trên               1/2   50.0%     1/2   50.0%
      3. Sát vách                  0    0.0%       0    0.0%
      4. Cửa lò                    0    0.0%       0    0.0%
      5. Nóc lò                  1/2   50.0%     1/2   50.0%
      -  Cuối lò (not listed)      0    0.0%       0    0.0%
      Gets fewer than 2            1  100.0%       1  100.0%
      Gets nothing                 0    0.0%       0    0.0%

    Bình needs 2                    straight  back-and-forth
      1. Giữa dưới               1/2   50.0%     1/2   50.0%
      2. Cửa lò                  1/2   50.0%     1/2   50.0%
      3. Sát vách                  1  100.0%       1  100.0%
      -  Giữa trên (too tall)      0    0.0%       0    0.0%
      -  Nóc lò (too tall)         0    0.0%       0    0.0%
      -  Cuối lò (not listed)      0    0.0%       0    0.0%
      Gets fewer than 2            0    0.0%       0    0.0%
      Gets nothing                 0    0.0%       0    0.0%

    Hương needs 2                   straight  back-and-forth
      1. Giữa trên               1/2   50.0%     1/2   50.0%
      2. Sát vách                  0    0.0%       0    0.0%
      3. Giữa dưới                 0    0.0%       0    0.0%
      4. Nóc lò                  1/2   50.0%     1/2   50.0%
      5. Cuối lò                   1  100.0%       1  100.0%
      -  Cửa lò (not listed)       0    0.0%       0    0.0%
      Gets fewer than 2            0    0.0%       0    0.0%
      Gets nothing                 0    0.0%       0    0.0%

    Tuấn needs 1                    straight  back-and-forth
      1. Giữa dưới               1/2   50.0%     1/2   50.0%
      2. Cửa lò                  1/2   50.0%     1/2   50.0%
      -  Giữa trên (not listed)    0    0.0%       0    0.0%
      -  Sát vách (not listed)     0    0.0%       0    0.0%
      -  Nóc lò (too tall)         0    0.0%       0    0.0%
      -  Cuối lò (not listed)      0    0.0%       0    0.0%
      Gets nothing                 0    0.0%       0    0.0%

    EACH POSITION'S CHANCES, WITH STRAIGHT TURNS
    In how many orders it goes to each workshop, out of 24.

    Position   Lan  Bình  Hương  Tuấn  (empty)  (total)
    Cửa lò       0    12      0    12        0       24
    Giữa dưới    0    12      0    12        0       24
    Giữa trên   12     0     12     0        0       24
    Sát vách     0    24      0     0        0       24
    Nóc lò      12     0     12     0        0       24
    Cuối lò      0     0     24     0        0       24

    EACH POSITION'S CHANCES, WITH BACK-AND-FORTH TURNS
    In how many orders it goes to each workshop, out of 24.

    Position   Lan  Bình  Hương  Tuấn  (empty)  (total)
    Cửa lò       0    12      0    12        0       24
    Giữa dưới    0    12      0    12        0       24
    Giữa trên   12     0     12     0        0       24
    Sát vách     0    24      0     0        0       24
    Nóc lò      12     0     12     0        0       24
    Cuối lò      0     0     24     0        0       24

    GROUNDS FOR ENVY
    A workshop has grounds if a neighbor averages more of its top choices than it
    does itself, counting no more than it needs. The grounds are clear if it is
    nowhere ahead of that neighbor. Otherwise they are possible, and depend on how
    much it values those choices.

    With straight turns:
      Workshop  Envies  Grounds   Of its      It gets     Neighbor gets
      Lan       Bình    clear     top choice  0           1/2 (0.50)
      Lan       Tuấn    clear     top choice  0           1/2 (0.50)
      Hương     Bình    possible  top 2       1/2 (0.50)  1

    With back-and-forth turns:
      Workshop  Envies  Grounds   Of its      It gets     Neighbor gets
      Lan       Bình    clear     top choice  0           1/2 (0.50)
      Lan       Tuấn    clear     top choice  0           1/2 (0.50)
      Hương     Bình    possible  top 2       1/2 (0.50)  1

    THE TWO WAYS COMPARED

                                      straight  back-and-forth
    Workshops left short, on average         1               1
    Positions left empty, on average         0               0
    Cases of clear envy                      2               2
    Cases of possible envy                   1               1

    The better way for each workshop, by its own ranking:
      Lan    no difference
      Bình   no difference
      Hương  no difference
      Tuấn   no difference

    WHAT PROTECTION CHANGES
    Protected: Bình, Tuấn
    Positions promised: 3

    Risk of going short            straight  back-and-forth
      Lan, with protection        1  100.0%       1  100.0%
      Lan, without            11/24   45.8%    5/12   41.7%
      Bình, with protection       0    0.0%       0    0.0%
      Bình, without               1  100.0%   11/12   91.7%
      Hương, with protection      0    0.0%       0    0.0%
      Hương, without              0    0.0%       0    0.0%
      Tuấn, with protection       0    0.0%       0    0.0%
      Tuấn, without             1/6   16.7%     1/6   16.7%

    """
}

test "the last section is there exactly when someone is protected, even if nothing is promised" {
  expect report(sheet.read("{three}\nprotected: no")) == report(sheet.read(three))
  expect not report(sheet.read(three)).contains("PROTECTION")
  expect report(sheet.read("{three}\nworkshop: Mai\nneeds: 1\nprefers:\nprotected: yes"))
    .contains("WHAT PROTECTION CHANGES\nProtected: Mai\nPositions promised: 0\n")
}

test "a lone workshop that fits nothing gets nothing, and the sheet can be typed loosely" {
  text = "\u{feff}positions: Cửa lò, Nóc lò\r\n\r\nWorkshop: Bà  Tư\r\n  protected: YES\r\n"
    + "  too tall for: NÓC LÒ\r\n## too tall for: Cửa lò\r\n  prefers: nóc lò\r\n  Needs : 2\r\n"
  expect report(sheet.read(text)) == """
    1 workshop, 2 positions, 1 choosing order.

    EACH WORKSHOP'S CHANCES

    Bà Tư needs 2              straight  back-and-forth
      -  Cửa lò (not listed)  0    0.0%       0    0.0%
      -  Nóc lò (too tall)    0    0.0%       0    0.0%
      Gets fewer than 2       1  100.0%       1  100.0%
      Gets nothing            1  100.0%       1  100.0%

    EACH POSITION'S CHANCES, WITH STRAIGHT TURNS
    In how many orders it goes to each workshop, out of 1.

    Position  Bà Tư  (empty)  (total)
    Cửa lò        0        1        1
    Nóc lò        0        1        1

    EACH POSITION'S CHANCES, WITH BACK-AND-FORTH TURNS
    In how many orders it goes to each workshop, out of 1.

    Position  Bà Tư  (empty)  (total)
    Cửa lò        0        1        1
    Nóc lò        0        1        1

    GROUNDS FOR ENVY
    A workshop has grounds if a neighbor averages more of its top choices than it
    does itself, counting no more than it needs. The grounds are clear if it is
    nowhere ahead of that neighbor. Otherwise they are possible, and depend on how
    much it values those choices.

    With straight turns: none.

    With back-and-forth turns: none.

    THE TWO WAYS COMPARED

                                      straight  back-and-forth
    Workshops left short, on average         1               1
    Positions left empty, on average         2               2
    Cases of clear envy                      0               0
    Cases of possible envy                   0               0

    The better way for each workshop, by its own ranking:
      Bà Tư  no difference

    WHAT PROTECTION CHANGES
    Protected: Bà Tư
    Positions promised: 0

    Risk of going short        straight  back-and-forth
      Bà Tư, with protection  1  100.0%       1  100.0%
      Bà Tư, without          1  100.0%       1  100.0%

    """
}
