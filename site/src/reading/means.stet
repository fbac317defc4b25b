// Reads the averages in a sentence. One that stands alone is read as a list of one.
import ../rules/averages { Mean, Places, Units }
import ./cursor { Cursor }
import ./finding { Average, Subject }
import ./lists
import ./openings { Opening }
import ./summaries
import ./units { skip_percentage }

// What a number in a list is. The first two are averages.
type Role = rating | measurement | other

// Only a list's opening shows what its later numbers are. So this keeps the role of the number at
// each position in the sentence, until the cursor comes to it.
pub type AverageReader { roles: Map<Size, Role> }

pub fn AverageReader.new() -> AverageReader { AverageReader { roles: Map() } }

// Reads the next number of a list that has begun, or else the opening and the first number of a new
// one. If this returns none, the cursor may be left anywhere.
pub fn AverageReader.read(edit self, edit cursor: Cursor) -> Subject? {
  start = cursor.at
  if not @roles.has(start) {
    opening = try openings.read(edit cursor)
    if cursor.peek() is not :number(_) { return :unreadable(:unclear_number) }
    @note_list(cursor, start, opening)
  }

  read_number(edit cursor, @roles.get(cursor.at) else panic("its list has been noted"))
}

// Notes what each number is in the list that begins at the cursor, whose words begin at `start`.
fn AverageReader.note_list(edit self, cursor: Cursor, start: Size, opening: Opening) {
  items = [cursor.at] + lists.later_items(cursor)
  are_averages = summaries.are_averages(cursor, items, opening == :symbol)

  // A list may give its unit just once, as in "590.41 and 612.33 ms".
  var is_measurement =
    units.names_measurement(start, cursor) or (are_averages[0] and units.is_in_deviations(cursor))
  for index, at in items {
    if are_averages[index] and units.has_unit(Cursor { ..cursor, at }) { is_measurement = true }
  }

  role: Role = if is_measurement { :measurement } else { :rating }
  for index, at in items {
    @roles[at] = if are_averages[index] { role } else { :other }
  }
}

fn read_number(edit cursor: Cursor, role: Role) -> Subject? {
  if role == :other { return none }
  number = cursor.read_measure() else return :unreadable(:unclear_number)
  if skip_percentage(edit cursor) { return :unreadable(:percentage) }
  digits = Units.of(number.digits) else return :unreadable(:too_many_digits)
  places = Places.of(-number.exponent) else return :unreadable(:too_many_digits)
  :average(Average {
    mean: Mean { units: digits, places },
    text: number.text,
    is_measurement: role == :measurement,
  })
}
