import ./samples { example_village, protected_village }
import ./sheet

// A sheet on which these workshops all have the same wishes.
fn rivals(names: [Str], need: Int, positions: Str) -> Text {
  var text = "positions: {positions}\n"
  for name in names {
    text.add("workshop: {name}\nneeds: {need}\nprefers: {positions}\n")
  }

  text
}

test "the page has a row for each workshop, and ends with the better ways" {
  expect brief(sheet.read(example_village)) == """
    HOW OFTEN, IN TEN FIRINGS

    Workshop  Needs  Top choice  Nothing  Short, straight  Short, back-and-forth
    Lan       2      3 in 10     never    5 in 10          4 in 10
    Bình      2      3 in 10     never    always           9 in 10
    Hương     2      8 in 10     never    never            never
    Tuấn      1      3 in 10     2 in 10  2 in 10          2 in 10

    The better way for each workshop, by its own ranking:
      Lan    it depends: straight for its top 3, back-and-forth for its top 5
      Bình   back-and-forth
      Hương  it depends: straight for its top 4, back-and-forth for its top 2
      Tuấn   no difference

    """
}

test "the page names the protected workshops, and its figures follow the promise" {
  expect brief(sheet.read(protected_village)) == """
    HOW OFTEN, IN TEN FIRINGS
    Protected: Bình, Tuấn

    Workshop  Needs  Top choice  Nothing  Short, straight  Short, back-and-forth
    Lan       2      never       never    always           always
    Bình      2      5 in 10     never    never            never
    Hương     2      5 in 10     never    never            never
    Tuấn      1      5 in 10     never    never            never

    The better way for each workshop, by its own ranking:
      Lan    no difference
      Bình   no difference
      Hương  no difference
      Tuấn   no difference

    """
}

test "a top choice is one that the pots fit, and an empty ranking has none" {
  text = """
    positions: Cửa lò, Giữa, Nóc lò

    workshop: Xưởng Bà Tư
    needs: 12
    prefers: Nóc lò, Giữa, Cửa lò
    too tall for: Nóc lò

    workshop: Mai
    needs: 1
    prefers:

    workshop: Đức
    needs: 1
    prefers: Giữa, Nóc lò
    protected: no
    """
  expect brief(sheet.read(text)) == """
    HOW OFTEN, IN TEN FIRINGS

    Workshop     Needs  Top choice  Nothing  Short, straight  Short, back-and-forth
    Xưởng Bà Tư  12     5 in 10     never    always           always
    Mai          1      never       always   always           always
    Đức          1      5 in 10     never    never            never

    The better way for each workshop, by its own ranking:
      Xưởng Bà Tư  no difference
      Mai          no difference
      Đức          no difference

    """
}

test "eight workshops fit on the page" {
  positions = List.filled_by(9, at => "Bầu {at + 1}").join(", ")
  text = rivals(["Lan", "Bình", "Hương", "Tuấn", "Đức", "Mai", "Bà Tư", "Quỳnh"], 2, positions)
  expect brief(sheet.read(text)) == """
    HOW OFTEN, IN TEN FIRINGS

    Workshop  Needs  Top choice  Nothing  Short, straight  Short, back-and-forth
    Lan       2      1 in 10     never    9 in 10          9 in 10
    Bình      2      1 in 10     never    9 in 10          9 in 10
    Hương     2      1 in 10     never    9 in 10          9 in 10
    Tuấn      2      1 in 10     never    9 in 10          9 in 10
    Đức       2      1 in 10     never    9 in 10          9 in 10
    Mai       2      1 in 10     never    9 in 10          9 in 10
    Bà Tư     2      1 in 10     never    9 in 10          9 in 10
    Quỳnh     2      1 in 10     never    9 in 10          9 in 10

    The better way for each workshop, by its own ranking:
      Lan    no difference
      Bình   no difference
      Hương  no difference
      Tuấn   no difference
      Đức    no difference
      Mai    no difference
      Bà Tư  no difference
      Quỳnh  no difference

    """
}

test "a half goes upward" {
  text = rivals(["Lan", "Bình", "Hương", "Tuấn"], 1, "Giữa, Nóc lò, Cửa lò")
  expect brief(sheet.read(text)) == """
    HOW OFTEN, IN TEN FIRINGS

    Workshop  Needs  Top choice  Nothing  Short, straight  Short, back-and-forth
    Lan       1      3 in 10     3 in 10  3 in 10          3 in 10
    Bình      1      3 in 10     3 in 10  3 in 10          3 in 10
    Hương     1      3 in 10     3 in 10  3 in 10          3 in 10
    Tuấn      1      3 in 10     3 in 10  3 in 10          3 in 10

    The better way for each workshop, by its own ranking:
      Lan    no difference
      Bình   no difference
      Hương  no difference
      Tuấn   no difference

    """
}

// Lan gets nothing in one order of 24. Hương and Tuấn each get a full load in one, by one way.
test "a rare thing isn't said never to happen, nor a likely one always" {
  text = """
    positions: Cửa, Đáy, Giữa, Nóc

    workshop: Lan
    needs: 1
    prefers: Giữa

    workshop: Bình
    needs: 1
    prefers: Đáy, Cửa, Giữa, Nóc

    workshop: Hương
    needs: 2
    prefers: Cửa, Nóc, Giữa, Đáy

    workshop: Tuấn
    needs: 2
    prefers: Cửa, Đáy, Nóc
    """
  expect brief(sheet.read(text)) == """
    HOW OFTEN, IN TEN FIRINGS

    Workshop  Needs  Top choice    Nothing        Short, straight  Short, back-and-forth
    Lan       1      over 9 in 10  under 1 in 10  under 1 in 10    under 1 in 10
    Bình      1      8 in 10       never          never            never
    Hương     2      5 in 10       never          over 9 in 10     always
    Tuấn      2      5 in 10       never          always           over 9 in 10

    The better way for each workshop, by its own ranking:
      Lan    no difference
      Bình   no difference
      Hương  straight
      Tuấn   back-and-forth

    """
}

test "the page warns a workshop whose better way leaves it short more often" {
  text = """
    positions: a, b, c, d, e, f

    workshop: Lan
    needs: 3
    prefers: f, c, b, d, e

    workshop: Bình
    needs: 4
    prefers: c, b, d, f, a, e

    workshop: Hương
    needs: 3
    prefers: c

    workshop: Tuấn
    needs: 3
    prefers: b, a
    """
  expect brief(sheet.read(text)) == """
    HOW OFTEN, IN TEN FIRINGS

    Workshop  Needs  Top choice  Nothing  Short, straight  Short, back-and-forth
    Lan       3      always      never    9 in 10          always
    Bình      4      5 in 10     never    always           always
    Hương     3      5 in 10     5 in 10  always           always
    Tuấn      3      8 in 10     never    always           always

    The better way for each workshop, by its own ranking:
      Lan    back-and-forth, but straight leaves it short less often
      Bình   it depends: straight for its top 3, back-and-forth for its top 5
      Hương  no difference
      Tuấn   straight

    """
}
