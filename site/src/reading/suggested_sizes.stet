// Chooses the sample size to suggest for each average: its own if it has one, or else a guess.
import ./cursor { Cursor }
import ./finding { Found, StatedSize, Suggestion }
import ./nearness { Layout, Placed }
import ./stated_sizes
import ./tokens { Token }

// Goes through a passage's sentences in order. `earlier` is the last size in those that it has
// seen.
pub type Suggester { has_several: Bool, earlier: StatedSize? }

// It starts from every size that the passage states.
pub fn Suggester.new(all_sizes: [Int]) -> Suggester {
  Suggester { has_several: Set.of(all_sizes).size > 1, earlier: none }
}

// Gives each average among the next sentence's results its suggestion.
pub fn Suggester.fill_in(
  edit self,
  edit results: List<Found>,
  sentence: [Token],
  sizes: [StatedSize],
) {
  if sizes.is_empty() {
    for edit found in results {
      if edit found.subject is :average(average) { average.suggestion = @guess(@earlier) }
    }

    return
  }

  layout = Layout(sentence, sizes)
  var candidates = Map<Size, List<Candidate>>()
  for placed in layout.printed_with_averages(results) {
    candidates.get_or_insert(placed.index, []).push(candidate_for(placed, sentence))
  }

  for index, edit found in results {
    if edit found.subject is :average(average) {
      average.suggestion = if candidates.get(index) is some(rivals)
          and undisputed(rivals) is some(own) {
        :own(own)
      } else {
        @guess(layout.nearest_to(found.span))
      }
    }
  }

  @earlier = sizes.last()
}

fn Suggester.guess(self, stated: StatedSize?) -> Suggestion {
  if @has_several { :guess_among_several(stated) } else { :guess(stated) }
}

// A size that may be an average's own. A firm one, such as "n = 21", outranks a count such as "12
// women". One that isn't clear, as in "n = 21 and 20", can still be another's rival.
data Candidate { stated: StatedSize, is_firm: Bool, is_clear: Bool }

fn candidate_for(placed: Placed, sentence: [Token]) -> Candidate {
  from = Cursor { tokens: sentence, at: placed.words.start }
  to = Cursor { tokens: sentence, at: placed.words.end }
  if from.sees_word(["n"]) {
    return Candidate {
      stated: placed.stated,
      is_firm: not to.sees_word(stated_sizes.people_words),
      is_clear: not stated_sizes.sees_another(to),
    }
  }

  // These aren't its size: "after excluding 3 participants", "3 participants left", "COVID-19
  // patients", and the second of "21 participants (12 women".
  begins_well = from.peek(ahead: -1) is :open | :mark(',' | ';' | ':')
    or from.sees_word(["all", "among", "for", "from", "in", "of", "on", "the"], ahead: -1)
  is_subgroup =
    placed.brackets is some(run) and stated_sizes.ends_count(Cursor { ..from, at: run.start })
  is_clear =
    begins_well and not is_subgroup and (placed.is_in_words or stated_sizes.ends_figure(to))
  Candidate { stated: placed.stated, is_firm: placed.is_in_words and is_clear, is_clear }
}

// Another group's size could flag a sound average, so where there's doubt none is its own.
fn undisputed(candidates: [Candidate]) -> StatedSize? {
  has_firm = candidates.any(candidate => candidate.is_firm)
  rivals = candidates.filter(candidate => candidate.is_firm == has_firm)
  clear = try rivals.first_where(candidate => candidate.is_clear)
  if rivals.all(rival => rival.stated.sample_size == clear.stated.sample_size) {
    clear.stated
  } else {
    none
  }
}
