// A vocabulary is a list of rows. Each has some words, with spaces between, and the uses that the
// reader makes of them. The lists that it searches are worked out from those as the page is built.

pub fn words_with<Use: Equal>(wanted: Use, rows: [(Text, List<Use>)]) -> List<Text> {
  var found = List<Text>()
  for (words, uses) in rows {
    if not uses.has(wanted) { continue }
    for word in words.words() { found.push(word) }
  }

  found
}
