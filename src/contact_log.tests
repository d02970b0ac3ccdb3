import ./bowl_name { Name }
import ./samples { bowl, contact }

fn text_of(bowls: [Bowl], log: [Contact]) -> Text {
  var bytes = List<u8>()
  write(bowls, log, more => bytes.extend(more))
  bytes.utf8_lossy()
}

test "each contact has a row" {
  bowls = [Bowl { ..bowl("C4"), name: "soup" }, bowl("D4"), Bowl { ..bowl("G4-3"), name: "tea" }]
  log = [Contact { ..contact(0, 2, sample: 72_001), speed_um_s: 4_321, x_mm: -5, y_mm: 1200 }]
  expect text_of(bowls, log) == """
    sample,seconds,first_bowl,first_pitch,second_bowl,second_pitch,interval,speed_mm_s,x_m,y_m
    72001,1.500,soup,C4,tea,G4-3,fifth,4.321,-0.005,1.200

    """
}

test "any name reads back" (name: Name) {
  rows = csv.rows(text_of([Bowl { ..bowl("C4"), name }, bowl("G4")], [contact(0, 1)]), ',')
  expect rows.size == 2 and rows[1][2] == name
}
