import ../../helpers { averages_in }

test "no word for a summary is in two rows" {
  words = rows.flat_map(row => row.0.words().list())
  expect Set.of(words).size == words.size
}

// For each use, a word that has it and then one that doesn't.
test averages_in {
  "The median was 3.47 (SD = 1.20)."               => []
  "The mode was 3.47 (SD = 1.20)."                 => ["3.47"]
  "The mean difference rating was 3.48."           => []
  "The mean reliability rating was 3.48."          => ["3.48"]
  "Means were 3.47 with variances, 1.10 and 1.20." => ["3.47"]
  "Means were 3.47 with modes, 1.10 and 1.20."     => ["3.47", "1.10", "1.20"]
  "Of 40 people, M = 3.47, IQR = 2, n = 20."       => ["3.47 of 20"]
  "Of 40 people, M = 3.47, MAD = 2, n = 20."       => ["3.47 of 40"]
  "M = 45.51, SE = 3.20%"                          => ["percentage"]
  "M = 45.51, IQR = 3.20%"                         => ["45.51"]
  "It was 3.47 (SD = 1.20)."                       => ["3.47"]
  "It was 3.47 (SE = 1.20)."                       => []
}
