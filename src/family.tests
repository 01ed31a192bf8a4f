// A family that makes its choices at random, for tests.
import random
import ./choices { Choice, Question }
import ./events { item_count }
import ./facts { Facts }
import ./plot

// A choice for every stop of the story.
pub fn random_choices(things: [Facts; item_count], seed: u32) -> List<Choice> {
  var rng = random.stream(seed, 3), made = List<Choice>()
  while plot.plot_with(things, seed, made).stops.get(made.size) is some(stop) {
    made.push(random_choice(stop.question, edit rng))
  }

  made
}

fn random_choice(question: Question, edit rng: random.Rng) -> Choice {
  if rng.chance(0.25) { return :up_to_game }
  if rng.chance(0.15) { return :nothing }
  match question {
    :what_to_try(problem, listed) => {
      item = rng.choice(listed) else panic("a question lists something")
      :try_out(item, if problem == :rock { rng.choice(problem.jobs()) } else { none })
    }
    :what_to_save(limit, listed) => {
      count = if rng.chance(0.25) { 1 } else { limit }
      :save(rng.sample(listed, count))
    }
  }
}
