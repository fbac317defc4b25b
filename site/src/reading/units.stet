// Finds the unit that's printed with an average, which shows that it isn't one of ratings.
import ./cursor { Cursor }
import ./lists

pub const spreads: List<Text> = ["sd", "se", "sem"]

// With the cursor just after an average's number, these are where its unit may be: there, after its
// brackets, or after its spread, as in "45.51 ± 3.20%" or "45.51 (SD = 3.20%)".
fn places_after(take cursor: Cursor) -> List<Size> {
  var places: List<Size> = [cursor.at], past_aside = copy cursor
  if lists.skip_aside(edit past_aside) { places.push(past_aside.at) }

  _ = cursor.skip(:open) or cursor.skip_separator()
  if cursor.skip(:mark('±')) or cursor.skip_word(spreads) {
    _ = cursor.skip(:relation(:equal))
    if cursor.read_digits() is not none { places.push(cursor.at) }
  }

  places.filter(at => not Cursor { ..cursor, at }.begins_row())
}

// Skips to the end of a percentage whose number ends at the cursor, or stays put if it isn't one.
pub fn skip_percentage(edit cursor: Cursor) -> Bool {
  for at in places_after(cursor) {
    var unit = Cursor { ..cursor, at }
    is_percent = unit.skip(:mark('%'))
      or unit.skip_word(["percent", "percentage"])
      or (unit.skip_word(["per"]) and unit.skip_suffix(["cent"]))
    if not is_percent { continue }

    // The underline doesn't end inside brackets.
    if cursor.peek() is not :open { cursor.at = unit.at }
    return true
  }

  false
}
