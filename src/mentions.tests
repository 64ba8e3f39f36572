import unicode
import ./helpers { hotel }

// The first five could be taken for part of a date or a time.
const rooms = "room 2027:; room 06:; room 11:; room 40:; room 1:; room 102:; room 103:; room A-7:"

fn found(plan: Plan, text: Str) -> List<Text> {
  rooms_in(plan, text).map(room => plan.rooms[room].number)
}

fn spaces_and_marks() -> List<Char> {
  List
    .filled_by(0x20000, code => Char.of(u32(code)))
    .filter_map(char => char)
    .filter(char => char.is_space() or unicode.is_punctuation_or_symbol(char))
}

test "every space and mark sets a number apart, wherever it comes" {
  set_time_limit(120s)
  (form, numbers): (Str, List<Text>) = each(
    ("2027-06-01 11:40 failed _102_s shower", ["102"]),
    ("2027-06-01 11:40 checked-in 102_103", ["102", "103"]),
    ("2027-06-01 11:40 failed a_7", ["A-7"]),
    ("2027-06-01 11:40_102 failed", ["102"]),
    ("2027-06-01_102 failed", ["102"]),
    ("2027-06-01_11:40_failed_102", ["102"]),
    ("2027-06-01 11:40 leaving 102 at 1:40_103", ["102", "103"]),
    ("2027-06-01 11:40 failed 1020_2102", []),
  )
  (plan, marks) = (hotel(rooms), spaces_and_marks())
  expect marks.has('\u{a0}') and marks.has('—') and marks.has(',')
  for mark in marks {
    line = form.replace("_", "{mark}")
    expect (line, found(plan, line)) == (line, numbers)
  }
}

test "no part of a date or a time is taken for a room" {
  stamp = each(
    "2027-06-01 11:40",
    "2027-06-01 11:40:06",
    "2027-06-01T11:40:06+01:00",
    "2027-06-01 1:40pm",
    "11:40+1",
    "11:06–11:40",
  )
  expect found(hotel(rooms), "{stamp} failed 102") == ["102"]
  expect found(hotel(rooms), "{stamp},40,failed") == ["40"]
}

test "rooms whose numbers differ in a letter of any alphabet are told apart" {
  expect found(hotel("room Å1:; room Ö1:; room 1:"), "failed Ö1—stain") == ["Ö1"]
}
