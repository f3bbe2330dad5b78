// Counts through combinations of choices, to find what no change to a single line leads to.
part of balance

// No count goes through more combinations than this, which keeps it to a few milliseconds.
// `try_combinations` knows how many it has, and doesn't start if they're too many. `lighten` can't
// know, since each one that passes lets it skip others, so it always starts, and stops after this
// many. Both affect which invoice a sale gets, and rule 6 of NOTES.md promises this number.
const max_combinations = 1_000

// Some lines can only have gentler choices if they all change at once. Returns false if none did.
fn Balance.take_back_together(edit self) -> Bool {
  claim if (old self).is_balanced() { @is_balanced() }

  before = List.filled_by(@chosen.size, line => @current(line).intrusion)
  counts = List.filled_by(@chosen.size, line => {
    @choices[line].count(choice => choice.intrusion <= before[line])
  })

  @try_combinations(counts, (line, choice) => choice.intrusion < before[line])
}

// Returns false if no combination passes, or there are too many to try.
fn Balance.try_everything(edit self) -> Bool {
  claim if result { @is_balanced() }

  @try_combinations(@choice_counts(), (_, _) => true)
}

// Looks among each line's first `counts[line]` choices for a combination that passes and has a
// wanted choice in it. Returns false, and changes nothing, if it finds none.
fn Balance.try_combinations(edit self, counts: [Int], is_wanted: fn(Size, Choice) -> Bool) -> Bool {
  claim if result { @is_balanced() } else { @chosen == old @chosen }

  var combinations = 1
  for count in counts {
    combinations *= count
    if combinations > max_combinations { return false }
  }

  before = copy @chosen
  @choose_all(@first_combination())
  loop {
    if @has_choice(is_wanted) and @passes() { return true }
    if not @choose_next(counts) { break }
  }

  @choose_all(before)
  false
}

fn Balance.has_choice(self, is_wanted: fn(Size, Choice) -> Bool) -> Bool {
  for line in 0..@chosen.size {
    if is_wanted(line, @current(line)) { return true }
  }

  false
}

fn Balance.weight(self, chosen: [Size]) -> Weight {
  var weight = Weight {}
  for line, choice in chosen { weight = weight.plus(@choices[line][choice].kind) }
  weight
}

// Changes to the lightest passing combination, if it's among the first `max_combinations` that are
// lighter than this one. Returns false, and changes nothing, if none of those passes.
fn Balance.lighten(edit self) -> Bool {
  claim if (old self).is_balanced() { @is_balanced() }

  gentlest = @first_combination()
  before = @weight(@chosen)
  if before == @weight(gentlest) { return false }

  counts = @choice_counts()
  var best = copy @chosen, least = before
  @choose_all(gentlest)
  for _ in 0..max_combinations {
    if @passes() {
      best = copy @chosen
      least = @weight(best)
    }

    if not @choose_next(counts, lighter_than: least) { break }
  }

  @choose_all(best)
  least < before
}

fn Balance.choice_counts(self) -> List<Int> { @choices.map(choices => choices.size) }

// Every line has its gentlest choice.
fn Balance.first_combination(self) -> List<Size> { List.filled(@chosen.size, 0) }

// Counts through each line's first `counts[line]` choices as an odometer does, skipping any
// combination that's too heavy. Returns false after the last one.
fn Balance.choose_next(edit self, counts: [Int], lighter_than: Weight? = none) -> Bool {
  var weight = @weight(@chosen)
  for line, count in counts {
    others = weight.minus(@current(line).kind)
    next = @chosen[line] + 1

    // A line's later choices are never lighter, so if the next is too heavy, they all are.
    if next < count and is_below(others.plus(@choices[line][next].kind), lighter_than) {
      @choose(line, next)
      return true
    }

    @choose(line, 0)
    weight = others.plus(@current(line).kind)
  }

  false
}

fn is_below(weight: Weight, limit: Weight?) -> Bool { weight < (limit else return true) }
