// Finds what shows that an average isn't one of ratings: a percent sign, a unit, or a word for age.
import ./cursor { Cursor }
import ./lists
import ./summaries
import ./vocabulary/summary_words { spreads }

// With the cursor just after an average's number, these are where its unit may be: there, after its
// brackets, or after its spread, as in "45.51 ± 3.20%" or "45.51 (SD = 3.20%)".
fn places_after(take cursor: Cursor) -> List<Size> {
  var places: List<Size> = [cursor.at], past_aside = copy cursor
  if lists.skip_aside(edit past_aside) { places.push(past_aside.at) }

  _ = cursor.skip(:open) or cursor.skip_separator()
  if cursor.skip(:mark('±')) or cursor.skip_word(spreads) {
    _ = cursor.skip(:relation(:equal))
    if cursor.read_digits() is not none { places.push(cursor.at) }
  }

  places.filter(at => not Cursor { ..cursor, at }.begins_row())
}

// Skips to the end of a percentage whose number ends at the cursor, or stays put if it isn't one.
pub fn skip_percentage(edit cursor: Cursor) -> Bool {
  for at in places_after(cursor) {
    var unit = Cursor { ..cursor, at }
    is_percent = unit.skip(:mark('%'))
      or unit.skip_word(["percent", "percentage"])
      or (unit.skip_word(["per"]) and unit.skip_suffix(["cent"]))
    if not is_percent { continue }

    // The underline doesn't end inside brackets.
    if cursor.peek() is not :open { cursor.at = unit.at }
    return true
  }

  false
}

// "Points" isn't here, since ratings are counted in them. Nor is a singular such as "second".
const unit_words: List<Text> = [
  "beats", "bpm", "calories", "cc", "celsius", "centimeters", "centimetres", "cents", "cm", "days",
  "db", "deg", "degrees", "dl", "dollars", "eur", "euros", "fahrenheit", "feet", "ft", "g", "gbp",
  "grams", "h", "hertz", "hours", "hr", "hrs", "hz", "inches", "iu", "kcal", "kg", "khz",
  "kilograms", "kilometers", "kilometres", "kj", "km", "kpa", "l", "lb", "lbs", "liters", "litres",
  "lux", "m", "mcg", "meters", "metres", "mg", "microvolts", "miles", "milligrams", "milliliters",
  "millilitres", "millimeters", "millimetres", "milliseconds", "min", "mins", "minutes", "ml", "mm",
  "mmhg", "mmol", "mo", "mol", "months", "mos", "mph", "ms", "msec", "msecs", "mv", "newtons", "ng",
  "nm", "nmol", "ounces", "oz", "percent", "percentage", "percentages", "pg", "pixels", "pmol",
  "pounds", "ppm", "px", "s", "sec", "seconds", "secs", "usd", "volts", "watts", "weeks", "wk",
  "wks", "wpm", "y", "years", "yr", "yrs", "μg", "μl", "μm", "μmol", "μs", "μv",
]

pub fn sees_unit(cursor: Cursor) -> Bool {
  match cursor.peek() {
    // A capital M is a mean, and the g of "g = 0.40" is an effect size.
    :word(word) => unit_words.has(word.replace("\u{b5}", "μ"))
      and not (word is "g" | "h" | "m" | "ms" | "s" and cursor.is_capital())
      and cursor.peek(ahead: 1) is not :relation(_)
    :mark('%' | '°' | '℃' | '$' | '€' | '£' | '¥') => true
    else => false
  }
}

// Whether the number at the cursor has a unit beside it or its spread.
pub fn has_unit(number: Cursor) -> Bool {
  after = Cursor { ..number, at: number.at + 1 }
  number.peek(ahead: -1) is :mark('$' | '€' | '£' | '¥')
    or (after.peek() is :open and sees_unit(Cursor { ..after, at: after.at + 1 }))
    or places_after(after).any(at => sees_unit(Cursor { ..after, at }))
}

// Whether the number at the cursor is counted in standard deviations or the like, as in "the mean
// gain was 0.52 SD". That makes the first of a list a measurement, since its opening has called it
// an average. A later one isn't an average at all, as in "M = 3.48, 1.11 SD".
pub fn is_in_deviations(number: Cursor) -> Bool {
  summaries.is_named_after(Cursor { ..number, at: number.at + 1 })
}

const age_words: List<Text> = ["age", "aged", "ages", "m_age", "mage", "meanage"]

// These may come between what's measured and its average, as in "ages ranged from 18 to 25 (M =".
const fillers: List<Text> = [
  "a", "an", "and", "average", "between", "from", "had", "in", "is", "n", "of", "old", "on",
  "participants", "patients", "range", "ranged", "ranging", "sample", "the", "to", "was", "were",
  "with",
]

// What's measured is looked for no more tokens than this before an average's own words.
const max_reach = 16

// Whether an average's words, from `start` to its number, or those that lead up to them, name an
// age or a unit.
pub fn names_measurement(start: Size, number: Cursor) -> Bool {
  for at in reverse max(0, start - max_reach)..number.at {
    cursor = Cursor { ..number, at }
    if sees_age(cursor, start) or sees_named_unit(cursor) { return true }
    if at >= start { continue }
    match cursor.peek() {
      :word("years") => return true
      :word(word) if not fillers.has(word) and cursor.peek(ahead: -1) is not :mark('/' | '°') =>
        break
      :number(_) if cursor.sees_decimal() and cursor.peek(ahead: -1) is :relation(_) => break
      else => {}
    }
  }

  false
}

// It's not the age of "age group", "age-matched" or "adjusted for age, the mean was".
fn sees_age(cursor: Cursor, start: Size) -> Bool {
  cursor.sees_word(age_words)
    and not cursor.sees_word(["group", "groups"], ahead: 1)
    and cursor.peek(ahead: 1) is not :mark('-')
    and (cursor.peek(ahead: 1) is not :mark(',') or cursor.at + 2 >= start)
}

// As in "mean hours", "delay in seconds" or "delay (s)", but not "after 5 minutes".
fn sees_named_unit(cursor: Cursor) -> Bool {
  sees_unit(cursor)
    and (cursor.peek(ahead: -1) is :open | :word("in" | "of")
      or cursor.sees_word(summaries.mean_names, ahead: -1))
}
