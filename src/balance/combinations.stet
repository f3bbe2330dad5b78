// Counts through combinations of choices, to find what no change to a single line leads to.
part of balance

// Some lines can only have gentler choices if they all change at once. Returns false if none did.
fn Balance.take_back_together(edit self) -> Bool {
  claim if (old self).is_balanced() { @is_balanced() }

  before = List.filled_by(@chosen.size, line => @current(line).intrusion)
  counts = List.filled_by(@chosen.size, line => {
    @choices[line].count(choice => choice.intrusion <= before[line])
  })

  @try_combinations(counts, (line, choice) => choice.intrusion < before[line])
}

// Returns false if no combination passes, or there are too many to try.
fn Balance.try_everything(edit self) -> Bool {
  claim if result { @is_balanced() }

  @try_combinations(@choices.map(choices => choices.size), (_, _) => true)
}

// This keeps a sale that can't pass to a few milliseconds.
const max_combinations = 1_000

// Looks among each line's first `counts[line]` choices for a combination that passes and has a
// wanted choice in it. Returns false, and changes nothing, if it finds none.
fn Balance.try_combinations(edit self, counts: [Int], is_wanted: fn(Size, Choice) -> Bool) -> Bool {
  claim if result { @is_balanced() } else { @chosen == old @chosen }

  var combinations = 1
  for count in counts {
    combinations *= count
    if combinations > max_combinations { return false }
  }

  before = copy @chosen
  for combination in 0..combinations {
    var rest = combination, has_wanted = false
    for line, count in counts {
      @choose(line, rest % count)
      rest /= count
      has_wanted = has_wanted or is_wanted(line, @current(line))
    }

    if has_wanted and @passes() { return true }
  }

  @choose_all(before)
  false
}

// Added up, these order the combinations for a sale of this many lines: by their adjustments, since
// one of those outweighs splitting every line, and then by their splits.
fn Choice.weight(self, lines: Size) -> Int {
  match @stage() {
    1 => 0
    2 => 1
    else => lines + 1
  }
}

fn Balance.weight(self, chosen: [Size]) -> Int {
  var weight = 0
  for line, choice in chosen { weight += @choices[line][choice].weight(chosen.size) }
  weight
}

// Changes to the lightest passing combination, if it's among the first `max_combinations` that are
// lighter than this one. Returns false, and changes nothing, if none of those passes.
fn Balance.lighten(edit self) -> Bool {
  claim if (old self).is_balanced() { @is_balanced() }

  gentlest: List<Size> = List.filled(@chosen.size, 0)
  before = @weight(@chosen)
  if before == @weight(gentlest) { return false }

  var best = copy @chosen, least = before
  @choose_all(gentlest)
  for _ in 0..max_combinations {
    if @passes() {
      best = copy @chosen
      least = @weight(best)
    }

    if not @choose_next_below(least) { break }
  }

  @choose_all(best)
  least < before
}

// Counts through the combinations as an odometer does, skipping those that weigh `limit` or more. A
// line's later choices are never lighter. Returns false after the last combination.
fn Balance.choose_next_below(edit self, limit: Int) -> Bool {
  lines = @chosen.size
  var weight = @weight(@chosen)
  for line in 0..lines {
    others = weight - @current(line).weight(lines)
    next = @chosen[line] + 1
    if next < @choices[line].size and others + @choices[line][next].weight(lines) < limit {
      @choose(line, next)
      return true
    }

    @choose(line, 0)
    weight = others + @current(line).weight(lines)
  }

  false
}
