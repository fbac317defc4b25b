import test_tabs { css }
import ./answers { Notes }
import ./choices { Choice }
import ./helpers { answering, confirming_first, statuses_in }
import ./review { Status }
import ./steps {
  change_text, choose, listed_queries, open_confirmed, open_first, open_with, press_for, statuses,
}

fn follow_edit(edit notes: Notes, before: Str, after: Str) {
  (earlier, present) = (results_in(before), results_in(after))
  notes.follow_edit(
    Version { passage: before, results: earlier },
    Version { passage: after, results: present },
  )
}

const cats = "Cats scored well (M = 5.19, n = 28)."

const twins: List<Text> = ["M = 5.19", "M = 5.19 (1 of 1)", "p = .03", ". It was ", "\n\n", " "]

test "no two results share an identity, and so an answer or a tick" (picks: List<u8>) {
  results = results_in(picks.map(pick => twins[pick % twins.size]).join(" "))
  expect Set.of(results.map(result => result.identity)).size == results.size
}

test "a confirmation follows its sentence through an edit, and goes to no other" {
  notes = confirming_first(cats)
  expect statuses_in("Dogs were slow (M = 5.19, n = 28). {cats}", notes: notes)
    == [Status.waiting, :flagged]
  expect statuses_in(cats.replace("5.19", "5.18"), notes: notes) == [Status.waiting]
  expect statuses_in("{cats} {cats}", notes: confirming_first("{cats} {cats}"))
    == [Status.flagged, :waiting]
  expect statuses_in(cats, notes: confirming_first("{cats} {cats}")) == [Status.waiting]
}

test "a confirmation is lost if the words on either side of its average change" {
  passage = "Cats scored 5.19 (SD = 1.20) for grace, n = 28."
  edited = each(passage.replace("Cats", "Dogs"), passage.replace("grace", "speed"))
  expect statuses_in(passage, notes: confirming_first(passage)) == [Status.flagged]
  expect statuses_in(edited, notes: confirming_first(passage)) == [Status.waiting]
}

test "a new sample size in an earlier sentence needs a new confirmation" {
  passage = "We had 28 participants. They scored well (M = 5.19)."
  expect statuses_in(passage.replace("28", "27"), notes: confirming_first(passage))
    == [Status.waiting]
}

test "answers about results that have gone are forgotten" {
  var notes = confirming_first(cats)
  notes.is_queried[results_in(cats)[0].identity] = false
  before = copy notes
  follow_edit(edit notes, cats, cats)
  expect notes == before
  follow_edit(edit notes, cats, "Nothing here.")
  expect notes == Notes {}
}

test "an answer follows its test through an edit, and goes to no other" {
  passage = "Cats won, t(39) = 2.70, p = .031."
  var notes = answering(passage, Choice { method: :bonferroni, comparisons: "3" })
  longer = "{passage.replace("Cats", "Dogs")} {passage}"
  follow_edit(edit notes, passage, longer)
  expect statuses_in(longer, notes: notes) == [Status.flagged, :consistent]
  follow_edit(edit notes, longer, passage.replace("won", "lost"))
  expect notes == Notes {}
}

// The sentences are alike but for the one that has a typo, if any does.
fn three_studies(typo_at: Int?) -> Text {
  List
    .filled_by(3, at => "It was {if at == typo_at { "hgih" } else { "high" }} (M = 3.5).")
    .join(" ")
}

test "a typo that's made or mended in one sentence leaves each of the others its own answer"
    with test_tabs {
  (edited, is_mended) = (each(0..3), each(false, true))
  (sound, faulty) = (three_studies(none), three_studies(edited))
  tab = open_with(if is_mended { faulty } else { sound })
  for number in 1..=3 {
    tab.click(css("#result-{number}"))
    tab.type("Sample size", "{number}")
  }

  change_text(tab, if is_mended { sound } else { faulty })
  for number in 1..=3 {
    tab.click(css("#result-{number}"))
    expect tab.value("Sample size") == if number == edited + 1 { "" } else { "{number}" }
  }
}

const near_copies = "Recall rose, t(28) = 2.20, p = .108. Recall rsoe, t(28) = 2.20, p = .108."

test "a test's method stays its own when another sentence is mended into a copy of it"
    with test_tabs {
  tab = open_first(near_copies)
  choose(tab, "Bonferroni")
  tab.type("Number of comparisons", "3")
  change_text(tab, near_copies.replace("rsoe", "rose"))
  if each(false, true) { tab.reload() }
  expect statuses(tab) == ["Consistent", "Flagged"]
}

test "a test stays out of the queries when another sentence is mended into a copy of it"
    with test_tabs {
  tab = open_with(near_copies)
  press_for(tab, 1, "Ask the authors")
  change_text(tab, near_copies.replace("rsoe", "rose"))
  expect statuses(tab) == ["Flagged", "Flagged"] and listed_queries(tab).size == 1
  tab.click(css("#result-1"))
  expect not tab.is_checked("Ask the authors")
}

test "if either of two copies could be the one that was deleted, the other has no answer"
    with test_tabs {
  sentence = "It was high (M = 3.5)."
  tab = open_with("{sentence} {sentence}")
  tab.click(css("#result-{each(1, 2)}"))
  tab.type("Sample size", "20")
  change_text(tab, sentence)
  tab.click(css("#result-1"))
  expect tab.value("Sample size") == ""
}

test "an answer outlasts mending another sentence into a copy of its own" with test_tabs {
  passage =
    "Study 1\nLiking was high (M = 3.47, n = 20).\nStudy 2\nLiking was hgih (M = 3.47, n = 20)."
  tab = open_confirmed(passage)
  change_text(tab, passage.replace("hgih", "high"))
  expect statuses(tab) == ["Flagged", "To confirm"]
}
