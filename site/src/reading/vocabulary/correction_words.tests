import test_tabs
import ../../steps { choose, open_first, status }

test "no word for a correction is in two rows" {
  words = rows.flat_map(row => row.0.words().list())
  expect Set.of(words).size == words.size
}

test "“εGG” and “epsilonGG” both excuse a test, but only the first is filled in" with test_tabs {
  (symbol, filled_in, outcome) = each(("εGG", ".70", "Consistent"), ("epsilonGG", "", "To confirm"))
  tab = open_first("It differed, F(2, 58) = 3.50, p = .055, {symbol} = .70.")
  expect status(tab) == "Unchecked"
  choose(tab, "Sphericity")
  expect tab.value("Epsilon (ε)") == filled_in and status(tab) == outcome
}
