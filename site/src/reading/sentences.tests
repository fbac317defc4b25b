import ./tokens { tokenize }

fn texts(passage: Str) -> List<Text> {
  split(tokenize(passage))
    .map(tokens => Text(passage[tokens[0].span.start..tokens[tokens.size - 1].span.end]))
}

expect texts(" \n").is_empty()
expect texts("It rose, p = .03. It fell.") == ["It rose, p = .03.", "It fell."]
expect texts("Results\r\n\r\nIt rose,\nF(1, 9) = 3") == ["Results", "It rose,\nF(1, 9) = 3"]
expect texts("M = 3.1 vs. M = 4.2 (e.g. Lee et al. Table 2)").size == 1
