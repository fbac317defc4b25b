// Follows a list of numbers, such as "3.47, 4.12, and 5.01" or "3.47 (1.20) for cats and 4.12
// (1.10) for dogs". It ends where the sentence turns to something else, as in "3.47, and 12 dropped
// out".
import ./cursor { Cursor }

const conjunctions: List<Text> = ["and", "or", "versus", "vs"]

// These begin the words that say which group a number is for.
const prepositions: List<Text> = [
  "after", "among", "at", "before", "during", "for", "in", "on", "under", "when", "with", "without",
]

// These may begin a list of something else.
const other_headings: List<Text> = [
  "ci", "deviation", "deviations", "median", "medians", "range", "sd", "sds", "se", "sem",
]

// A bracket that's still open after this many tokens is taken to have lost its other half.
const max_aside = 100

// `serial` is a comma or a semicolon and then a conjunction, as in ", and".
type Joiner = comma | semicolon | conjunction | serial

// A number and its details, which are whatever comes before the next joiner.
type Item {
  is_decimal: Bool,
  is_percentage: Bool,
  // Whether brackets or a "±" come straight after the number.
  has_aside: Bool,
  first_word: Text? = none,
  // As in "3.47 at Time 1", where the next number may be another time.
  ends_in_number: Bool = false,
}

// With the cursor at a list's first number, returns the position of each later one.
pub fn later_items(take cursor: Cursor) -> List<Size> {
  var positions = List<Size>(), last_joiner: Joiner? = none
  var last = read_item(edit cursor) else return positions
  while read_joiner(edit cursor) is some(joiner) {
    at = cursor.at
    item = read_item(edit cursor) else break
    belongs = match (last_joiner, joiner) {
      // After "3.47, 4.12" there's more to come, and after "3.47 and 4.12" the list is complete.
      (some(:comma | :semicolon), :conjunction | :serial) => true
      (some(:comma | :semicolon), _) if item.is_decimal => true
      (some(:conjunction | :serial), :semicolon | :serial) if last.is_bare() => false
      else => item.goes_with(last, joiner)
    }

    if not belongs { break }
    positions.push(at)
    last = item
    last_joiner = joiner
  }

  positions
}

pub fn follows_joiner(take cursor: Cursor) -> Bool {
  if cursor.at == 0 { return false }
  cursor.at -= 1
  read_joiner(edit cursor) is not none
}

fn Item.is_bare(self) -> Bool { not @has_aside and @first_word is none }

// Whether the two read as items of one list.
fn Item.goes_with(self, last: Item, joiner: Joiner) -> Bool {
  if @is_decimal and last.is_bare() and joiner is :comma | :conjunction { return true }
  if @is_percentage and not last.is_percentage { return @is_decimal and @first_word is none }
  word = @first_word else return not last.ends_in_number
  word == last.first_word or (@is_decimal and (@has_aside or prepositions.has(word)))
}

fn read_joiner(edit cursor: Cursor) -> Joiner? {
  is_comma = cursor.peek() is :mark(',')
  has_separator = cursor.skip_separator()
  has_conjunction = cursor.skip_word(conjunctions) or cursor.skip(:mark('&'))
  match (has_separator, has_conjunction) {
    (true, true) => :serial
    (true, false) => if is_comma { :comma } else { :semicolon }
    (false, true) => :conjunction
    (false, false) => none
  }
}

fn read_item(edit cursor: Cursor) -> Item? {
  is_decimal = cursor.sees_decimal()
  if cursor.peek() is not :number(_) { return none }
  is_readable = cursor.read_number() is not none

  // "1–7" and "1 = low" describe a scale.
  if not is_decimal and (not is_readable or cursor.peek() is :relation(_)) { return none }

  is_percentage = cursor.skip(:mark('%'))
  var item = Item { is_decimal, is_percentage, has_aside: skip_aside(edit cursor) }
  loop {
    if skip_aside(edit cursor) or cursor.skip_word(["respectively"]) { continue }
    match cursor.peek() {
      :word(word) if not conjunctions.has(word) => {
        if item.first_word is none { item.first_word = word }
        if other_headings.has(word) { return item }
      }
      :number(_) if not cursor.sees_decimal() => {}
      :mark('-' | '/' | '%' | '\'' | '’') => {}
      else => return item
    }

    item.ends_in_number = cursor.peek() is :number(_)
    cursor.at += 1
  }
}

// Skips "± 1.20", or a pair of brackets and all that's in them.
fn skip_aside(edit cursor: Cursor) -> Bool {
  if cursor.skip(:mark('±')) {
    _ = cursor.read_digits()
    return true
  }

  if cursor.peek() is not :open { return false }
  var depth = 0
  for ahead in 0..max_aside {
    if cursor.peek(ahead: ahead) is :open { depth += 1 }
    if cursor.peek(ahead: ahead) is :close { depth -= 1 }
    if depth == 0 {
      cursor.at += ahead + 1
      return true
    }
  }

  false
}
