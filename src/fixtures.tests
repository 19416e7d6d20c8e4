// The plans that several files of tests use, and a short way to write a train for one.
import ./plan
import ./train
import ./yard { Yard }

const club_bytes: [u8] = embed "../examples/club.plan"
const wide_bytes: [u8] = embed "../examples/wide.plan"

pub const club: Text = club_bytes.utf8() else panic("the example is text")
pub const wide: Text = wide_bytes.utf8() else panic("the example is text")

pub const fork = """
  track hill length 400 fall 50 to lead
  track lead length 300 fall 5 to a b
  siding a length 600 fall 5
  siding b length 600 fall 5
  """

pub const three_sidings = """
  engine 2
  track hill length 450 fall 55 to lead
  track lead length 480 fall 10 brake 150 to coal inner
  track inner length 260 fall 6 to oil milk
  siding coal length 620 fall 3 brake 150
  siding oil length 620 fall 3 brake 150
  siding milk length 620 fall 3 brake 150
  """

pub const long_brake = """
  track hill length 450 fall 55 to lead
  track lead length 800 fall 30 brake 600 to coal oil
  siding coal length 1500 fall 2
  siding oil length 1500 fall 2
  """

// Each wagon is written as its siding, length and friction, as in "a:80:5 b:120:7.5". One that's
// 100 mm long can leave its length out, as in "a:5".
pub fn yard_of(plan_text: Str, wagons: Str, pushes_again: Bool = false) -> Yard {
  var list = ""
  for index, wagon in wagons.words().list() {
    details = match wagon.split(':').list() {
      [siding, friction] => "{siding} length 100 friction {friction}"
      [siding, length, friction] => "{siding} length {length} friction {friction}"
      else => panic("a wagon has two or three parts")
    }

    list.add("w{index} to {details}\n")
  }

  layout = plan.parse(plan_text)
  Yard(layout, train.parse(list, layout), pushes_again)
}
