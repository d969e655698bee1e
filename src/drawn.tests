import ./samples { protected_village }
import ./sheet

fn order_named(names: [Text]) -> List<WorkshopId> { order_of(sheet.read(protected_village), names) }

test "a name matches whatever its case, its spacing and the way its accents were typed" {
  expect order_named(["TUẤN", " lan\t", "Bi\u{300}nh", "Hương"]) == [3, 0, 1, 2]
}

test "a name matches regardless of invisible characters, so it can't be drawn twice" {
  expect order_named(["Tu\u{ad}ấn", "\u{feff}Lan", "Bình \u{200b}", "Hương\u{200e}"])
    == [3, 0, 1, 2]
  expect order_named(["Lan", "Lan\u{200b}"]) fails :repeated("Lan\u{200b}", "Lan")
}

test "the first unknown or repeated name is the mistake, even if a workshop is left out" {
  expect order_named(["Lan", "Binh", "Lan"]) fails :unknown("Binh")
  expect order_named(["Lan", "LAN", "Binh"]) fails :repeated("LAN", "Lan")
  expect order_named(["Lan", "Bình", "Hương", "Tuấn", "Tuấn"]) fails :repeated("Tuấn", "Tuấn")
  expect order_named(["Lan, Bình"]) fails :unknown("Lan, Bình")
  expect order_named([""]) fails :unknown("")
}

test "otherwise it's the sheet's first workshop that was left out" {
  expect order_named([]) fails :left_out("Lan")
  expect order_named(["hương", "lan"]) fails :left_out("Bình")
}

test "a name with its accent in the other place is a different name" {
  kiln = sheet.read("positions: a\nworkshop: Hòa\nneeds: 1\nprefers: a")
  expect order_of(kiln, ["Hoà"]) fails :unknown("Hoà")
}
