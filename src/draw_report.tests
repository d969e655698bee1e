import ./samples { protected_village }
import ./sheet

test "the first lot may get nothing, and protected workshops make way for each other" {
  kiln = sheet.read("""
    positions: a, b, c, d

    workshop: Lan
    needs: 1
    prefers: b, a

    workshop: Bình
    needs: 1
    prefers: a, b, c
    Protected: YES

    workshop: Hương
    needs: 1
    prefers: a, b
    protected: yes

    workshop: Tuấn
    needs: 1
    prefers: a
    protected: yes
    """)
  expect draw_report(kiln, [0, 1, 2, 3]) == """
    WITH STRAIGHT TURNS
    Round 1
      Lan stops with 0 of 1, passing over b, a
      Bình takes c, passing over a, b
      Hương takes b, passing over a
      Tuấn takes a

    Position  Workshop
    a         Tuấn
    b         Hương
    c         Bình
    d         (empty)

    WITH BACK-AND-FORTH TURNS
    Round 1
      Lan stops with 0 of 1, passing over b, a
      Bình takes c, passing over a, b
      Hương takes b, passing over a
      Tuấn takes a

    Position  Workshop
    a         Tuấn
    b         Hương
    c         Bình
    d         (empty)

    """
}

test "protected workshops that can't all have enough still get all that they fit" {
  kiln = sheet.read("""
    positions: a, b, c, d

    workshop: Lan
    needs: 2
    prefers: a, b, c, d

    workshop: Bình
    needs: 2
    prefers: a, b, c, d
    too tall for: d
    protected: yes

    workshop: Tuấn
    needs: 2
    prefers: c, b, a, d
    too tall for: d
    protected: yes
    """)
  expect draw_report(kiln, [0, 1, 2]) == """
    WITH STRAIGHT TURNS
    Round 1
      Lan takes d, passing over a, b, c
      Bình takes a
      Tuấn takes c
    Round 2
      Lan stops with 1 of 2, passing over b
      Bình takes b
      Tuấn stops with 1 of 2

    Position  Workshop
    a         Bình
    b         Bình
    c         Tuấn
    d         Lan

    WITH BACK-AND-FORTH TURNS
    Round 1
      Lan takes d, passing over a, b, c
      Bình takes a
      Tuấn takes c
    Round 2
      Tuấn takes b
      Bình stops with 1 of 2
      Lan stops with 1 of 2

    Position  Workshop
    a         Bình
    b         Tuấn
    c         Tuấn
    d         Lan

    """
}

test "a position is only passed over while it's free" {
  expect draw_report(sheet.read(protected_village), [0, 2, 1, 3]) == """
    WITH STRAIGHT TURNS
    Round 1
      Lan takes Giữa trên, passing over Giữa dưới
      Hương takes Nóc lò, passing over Sát vách, Giữa dưới
      Bình takes Giữa dưới
      Tuấn takes Cửa lò
    Round 2
      Lan stops with 1 of 2, passing over Sát vách
      Hương takes Cuối lò, passing over Sát vách
      Bình takes Sát vách

    Position   Workshop
    Cửa lò     Tuấn
    Giữa dưới  Bình
    Giữa trên  Lan
    Sát vách   Bình
    Nóc lò     Hương
    Cuối lò    Hương

    WITH BACK-AND-FORTH TURNS
    Round 1
      Lan takes Giữa trên, passing over Giữa dưới
      Hương takes Nóc lò, passing over Sát vách, Giữa dưới
      Bình takes Giữa dưới
      Tuấn takes Cửa lò
    Round 2
      Bình takes Sát vách
      Hương takes Cuối lò
      Lan stops with 1 of 2

    Position   Workshop
    Cửa lò     Tuấn
    Giữa dưới  Bình
    Giữa trên  Lan
    Sát vách   Bình
    Nóc lò     Hương
    Cuối lò    Hương

    """
}
