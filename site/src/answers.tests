import ./identities { results_in }
import ./review { Status, status_of }

// 3.47 is possible for 19 ratings or 60, and not for 20. A test and a percentage stand between.
const herd =
  "Cats (M = 3.47, n = 20), t(28) = 2.20, p = .36. The mean was 45.5%. Dogs (M = 3.47, n = 19)."

type Pet = cats | dogs
type Step = confirm_all | take_back | yes(Pet) | no(Pet) | blank_size(Pet) | size_of_60(Pet)

// What the user did about one average: any Yes or No of its own, whether confirming all covers it,
// and its sample size.
data Done { own: Bool? = none, was_covered: Bool = false, sample_size: Int? }

fn Done.status(self) -> Status {
  if @own is some(false) { return :unchecked }
  if (@own is none and not @was_covered) or @sample_size is none { return :waiting }
  if @sample_size is some(20) { :flagged } else { :consistent }
}

fn Done.after(self, step: Step, pet: Pet) -> Done {
  match step {
    :confirm_all => Done { ..self, was_covered: true }
    :take_back => Done { ..self, was_covered: false }
    :yes(which) if which == pet => Done { ..self, own: true }
    :no(which) if which == pet => Done { ..self, own: false }
    :blank_size(which) if which == pet => Done { ..self, sample_size: none }
    :size_of_60(which) if which == pet => Done { ..self, sample_size: 60 }
    else => self
  }
}

test "any mix of single answers, confirming all and taking it back agrees with a plain model" (
  steps: List<Step>,
) {
  results = results_in(herd)
  var notes = Notes {}, of_cats = Done { sample_size: 20 }, of_dogs = Done { sample_size: 19 }
  for step in steps {
    match step {
      :confirm_all => notes.confirm_all(results)
      :take_back => notes.take_back_all()
      :yes(pet) | :no(pet) | :blank_size(pet) | :size_of_60(pet) => {
        item = results[if pet == :cats { 0 } else { 3 }]
        var answer = notes.answer_for(item)
        match step {
          :yes(_) => answer.say(:whole)
          :no(_) => answer.say(:not_whole)
          :blank_size(_) => answer.type_size(none)
          else => answer.type_size(60)
        }

        notes.answers[item.identity] = answer
      }
    }

    of_cats = of_cats.after(step, :cats)
    of_dogs = of_dogs.after(step, :dogs)
    expect results.map(item => status_of(item, notes))
      == [of_cats.status(), :flagged, :unchecked, of_dogs.status()]
    expect results.count(item => notes.would_confirm(item))
      == [of_cats, of_dogs].count(done => done.own is none and not done.was_covered)
  }
}
