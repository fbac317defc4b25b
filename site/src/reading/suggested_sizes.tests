import sim
import test_tabs { css }
import ../answers { Notes }
import ../helpers { averages_in }
import ../identities { results_in }
import ../steps {
  all_whole, listed_queries, offer, open_confirmed, open_with, status, statuses, type_for, why_left,
}

test "each average is offered the size of its own group" {
  passage = each(
    "Cats (M = 3.4, SD = 1.1, n = 20) beat dogs (M = 2.9, SD = 1.2, n = 22).",
    "Cats beat dogs (n = 20, M = 3.4; n = 22, M = 2.9).",
    "Cats beat dogs, M = 3.4, n = 20 and M = 2.9, n = 22.",
    "The 20 adults (M = 3.4) beat the 22 children (M = 2.9).",
    "Of all (N = 42), cats had a mean of 3.4 (n = 20), and dogs a mean of 2.9 (n = 22).",
    "We had 20 participants. They liked it (M = 3.4). Others didn’t (M = 2.9), N = 22.",
  )
  expect averages_in(passage) == ["3.4 of 20", "2.9 of 22"]
}

test "a size in an average's own description is the one that's offered" {
  (before, after) = (each("", "Of 42 people, "), each("", ", unlike 22 others (N = 42)"))
  described = each("mean rating (n = 20)", "mean of the 20 adults")
  expect averages_in("{before}the {described} was 3.4{after}.") == ["3.4 of 20"]
}

expect averages_in("We had 20 participants. They came. They liked it (M = 3.4).") == ["3.4 of 20"]
expect averages_in("M = 3.4, n = 0, n = 2.5") == ["3.4"]

// AVERAGE stands for a number, FIGURES for any that follow it, and SIZE for its sample size.
const with_sizes: List<Text> = [
  "cats (M = AVERAGEFIGURES, n = SIZE)",
  "cats (M = AVERAGEFIGURES; n = SIZE)",
  "cats (n = SIZE, M = AVERAGEFIGURES)",
  "cats (M = AVERAGEFIGURES; SIZE participants)",
  "cats (M = AVERAGEFIGURES, on the first day, N = SIZE)",
  "cats, M = AVERAGEFIGURES, n = SIZE",
  "cats: M = AVERAGEFIGURES; n = SIZE",
  "cats, M = AVERAGEFIGURES (n = SIZE)",
  "a mean of AVERAGE for men (n = SIZE)",
  "a mean of AVERAGE points in the low-dose group (n = SIZE)",
  "ratings of AVERAGE (SD = 1.20) for men at Time 2, n = SIZE",
  "a mean of AVERAGE for the SIZE men",
  "the mean rating (n = SIZE) was AVERAGEFIGURES",
]

const figures: List<Text> = [
  "", ", SD = 1.20", "; SD = 1.20; SE = 0.20", " ± 1.20", " (1.20)", ", 95% CI [3.0, 4.0]",
  ", SD 1.20, range 1–7", " out of 7, Mdn = 4", ", Cronbach’s α = .87",
]

type Groups = List<u8> where 1 <= it.size <= 5

test "each average has the size that's printed with it, whatever stands around it" (
  groups: Groups,
) {
  joiner = sim.one_of([" and ", ", and ", ", but ", "; ", "\n"])
  var pieces = List<Text>(), expected = List<Text>()
  for at, group in groups {
    (average, size) = ("{at + 1}.25", "{at + 20}")
    form = with_sizes[group % with_sizes.size].replace("FIGURES", sim.one_of(figures))
    pieces.push(form.replace("AVERAGE", average).replace("SIZE", size))
    expected.push("{average} of {size}")
  }

  passage = "Of 99 participants (12 women), we saw {pieces.join(joiner)}."
  expect (passage, averages_in(passage)) == (passage, expected)
}

test "averages that share their brackets each have their own size" {
  form = each(
    "M = AVERAGE, SD = 1.20, n = SIZE",
    "n = SIZE, M = AVERAGE, SD = 1.20",
    "cats: M = AVERAGE; SD = 1.20; n = SIZE",
    "cats: n = SIZE; M = AVERAGE",
    "SIZE women, M = AVERAGE",
  )
  first = form.replace("AVERAGE", "3.48").replace("SIZE", "21")
  second = form.replace("AVERAGE", "4.15").replace("SIZE", "20")
  expect averages_in("They differed ({first}{each("; ", ", ")}{second}).")
    == ["3.48 of 21", "4.15 of 20"]
}

type FewSizes = Int where 19 <= it <= 21

// A sentence that states a size, or gives an average with or without one.
type Piece = states(FewSizes) | sized(FewSizes) | unsized

test "confirming all checks an average only with its own size, or with the passage's only one" (
  pieces: List<Piece>,
) {
  var passage = "", stated = Set<Int>(), own_sizes = List<Int?>()
  for piece in pieces {
    if piece is :states(size) | :sized(size) { _ = stated.add(size) }
    match piece {
      :states(size) =>
        passage.add(sim.one_of(["We saw {size} women. ", "Some left (n = {size}). "]))
      :sized(size) => {
        passage.add("It rose (M = 3.48, n = {size}). ")
        own_sizes.push(size)
      }
      :unsized => {
        passage.add("It fell (M = 3.48). ")
        own_sizes.push(none)
      }
    }
  }

  results = results_in(passage)
  var notes = Notes {}
  notes.confirm_all(results)
  expect results.size == own_sizes.size
  for at, own in own_sizes {
    answer = notes.answer_for(results[at])
    expect (answer.ratings == :whole) == (own is not none or stated.size <= 1)
    if own is some(size) { expect answer.sample_size == size }
  }
}

test "confirming all leaves an average if it's in doubt which of the sizes near it is its own" {
  results = results_in(
    each(
      "Women (n = 21) and men (n = 20) had means of 3.48 and 4.15, respectively.",
      "The means were 3.48 and 4.15 (n = 21 and 20).",
      "The means were 3.48 and 4.15 (n = 21 and n = 20).",
      "The means were 3.48 and 4.15 (n = 21 women and 20 men).",
      "We tested 41 people. The means were 3.48 and 4.15 (ns = 21 and 20).",
      "We tested 41 people (n1 = 21, n2 = 20). The means were 3.48 and 4.15.",
      "We tested 41 people. The mean was 3.48 (n = 19–21).",
      "We tested 21 participants (12 women; M = 3.48).",
      "We tested 24 people. The mean was 3.48 after excluding 3 participants.",
      "We tested 24 people. It was high, M = 3.48; 3 participants left.",
      "We tested 21 people. The mean for COVID-19 patients was 3.48.",
      "We tested 41 people. The mean was 3.48 for women compared with men (n = 20).",
      "We tested 21 women. They liked it (M = 3.48, χ²(1, N = 41) = 4.10, p = .043).",
      "Both liked it (N = 41; 21 women and 20 men; cats: M = 3.48; dogs: M = 4.15).",
      "For cats, M = 3.48, for dogs (n = 20) it was higher, and 41 people took part.",
    )
  )
  var notes = Notes {}
  notes.confirm_all(results)
  expect results.any(result => result.subject is :average(_)) and notes == Notes {}
}

test "each average is checked with the size that's printed with it" with test_tabs {
  tab = open_confirmed(
    each(
      "Cats (M = 3.48, SD = 1.10; n = 21) and dogs (M = 4.15, SD = 1.20; n = 20) differed.",
      "Cats (M = 3.48, SD = 1.10, 95% CI [3.0, 4.0], n = 21) and dogs (M = 4.15, SD = 1.20, 95% CI [3.6, 4.7], n = 20) differed.",
      "Liking differed for cats, M = 3.48, SD = 1.10, n = 21, and dogs, M = 4.15, SD = 1.20, n = 20.",
      "The mean was 3.48 for women (n = 21) and 4.15 for men (n = 20).",
    )
  )
  expect tab.texts(css("td small")) == ["Possible with 21 ratings", "Possible with 20 ratings"]
}

test "each line's average is checked with that line's size" with test_tabs {
  tab = open_confirmed(
    "Cats: M = 3.48, SD = 1.10, n = 21\nDogs: M = 4.15, SD = 1.20, n = 20\nFish: M = 2.32, SD = 1.00, n = 25"
  )
  expect statuses(tab) == ["Consistent", "Consistent", "Consistent"]
}

test "an impossible average doesn't pass with its neighbor's size" with test_tabs {
  tab = open_confirmed(
    "Cats (M = 3.45, SD = 1.10; n = 20) and dogs (M = 4.15, SD = 1.20; n = 21) differed."
  )
  expect statuses(tab) == ["Consistent", "Flagged"]
  [query] = listed_queries(tab) else panic("there should be one query")
  expect query.contains("21 people")
}

const mixed = "We tested 21 participants (12 women). Liking was high (M = 3.48). Trust was low (M = 2.47, n = 20)."

test "an average whose size is a guess among several is left until I type one" with test_tabs {
  tab = open_with(mixed)
  expect offer(tab) == "Confirms 1 average"
  tab.click(all_whole)
  expect statuses(tab) == ["To confirm", "Flagged"] and not tab.is_visible(all_whole)
  [query] = listed_queries(tab) else panic("there should be one query")
  expect query.contains("2.47")
  expect why_left(tab) == [
    "1 average is left to confirm singly. It has no sample size of its own, and the passage states several.",
  ]
  expect tab.texts(css("td small"))[0] == "Which sample size is it?"
  type_for(tab, 1, "Sample size", "21")
  expect offer(tab) == "Confirms 1 average"
  tab.click(all_whole)
  expect statuses(tab) == ["Consistent", "Flagged"] and why_left(tab).is_empty()
}

test "a guess among several sizes is still suggested, and I can say Yes to it" with test_tabs {
  tab = open_confirmed(mixed)
  tab.click(css("#result-1"))
  expect tab.value("Sample size") == "12"
  expect tab.has_text(css("#people-hint"), "“12 women”, but the passage states other sizes too")
  tab.click("Yes, whole numbers")
  expect status(tab) == "Flagged"
}

test "typing the guess itself settles a size, but a blank or another field's number doesn't"
    with test_tabs {
  tab = open_with(mixed)
  type_for(tab, 1, "Ratings per person", "3")
  expect offer(tab) == "Confirms 1 average"
  type_for(tab, 1, "Sample size", "")
  expect offer(tab) == "Confirms 1 average"
  type_for(tab, 1, "Sample size", "12")
  tab.click(all_whole)
  tab.click("Take it back")
  tab.reload()
  expect offer(tab) == "Confirms 2 averages"
}

test "the passage's only size is no guess among several" with test_tabs {
  tab = open_confirmed("We tested 21 participants. Liking was high (M = 3.48).")
  expect statuses(tab) == ["Consistent"]
}

test "a size just outside an average's brackets is only a guess, which a Yes can accept"
    with test_tabs {
  tab = open_confirmed("Cats (M = 3.47), n = 17, beat dogs (M = 3.15, n = 20).")
  expect statuses(tab) == ["To confirm", "Consistent"]
  tab.click(css("#result-1"))
  expect tab.value("Sample size") == "17"
  tab.click("Yes, whole numbers")
  expect status(tab) == "Consistent" and tab.texts(css(".steps dd"))[2] == "59"
}

test "a size after a list is its last average's own, and a guess for the rest" with test_tabs {
  (opening, offered, first) = each(
    ("", "Confirms 2 averages", "Consistent"),
    ("We tested 40 participants. ", "Confirms 1 average", "To confirm"),
  )
  tab = open_with("{opening}The means were 3.47 and 4.12 (n = 17).")
  expect offer(tab) == offered
  tab.click(all_whole)
  expect statuses(tab) == [first, "Consistent"]
}
