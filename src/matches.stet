// Settles which possible matches are real, from the couple's answers and the evidence. Whatever
// neither settles is kept apart and asked about, since a wrong merge would change an invitation.
import ./grouping { Grouping, Pair }
import ./questions { Comparison, Questions }

// If it's real, as many of `pairs` are joined as can be.
pub data Match {
  pairs: List<Pair>,
  is_likely: Bool,  // It's assumed unless the couple says no.
  comparison: Comparison,
}

pub spec fn have_one_color(matches: [Match], colors: [Size]) -> Bool {
  every each_match in matches {
    every pair in each_match.pairs { pair.has_one_color(colors) }
  }
}

spec fn are_kept_apart(pairs: [Pair], before: Grouping, after: Grouping) -> Bool {
  every pair in pairs { pair.has_one_color(before.group_of) or after.apart.has(pair) }
}

// Two groups are never joined if both are known by items in `distinct`. It returns the matches that
// are still open.
pub fn settle(
  edit groups: Grouping,
  matches: [Match],
  distinct: Set<Size>,
  edit questions: Questions,
) -> List<Match> {
  claim groups.follows(old groups)

  // After the couple's no, two things that weren't together already never end up together.
  claim every denied in matches {
    if (old questions).answer_to(denied.comparison) == false {
      are_kept_apart(denied.pairs, old groups, groups)
    }
  }

  // Nothing is joined except by a match.
  claim every colors: List<Size> {
    if (old groups).respects(colors) and have_one_color(matches, colors) { groups.respects(colors) }
  }

  answers = matches.map(each_match => questions.answer_to(each_match.comparison))
  for at, denied in matches {
    invariant every done in 0..at {
      if answers[done] == false { are_kept_apart(matches[done].pairs, old groups, groups) }
    }

    if answers[at] != false { continue }
    keep_apart(edit groups, denied.pairs)
    questions.compare(denied.comparison, :answered, "Kept separate.")
  }

  for at, confirmed in matches {
    if answers[at] != true { continue }
    if join(edit groups, confirmed.pairs, distinct) {
      questions.compare(confirmed.comparison, :answered, "Counted once.")
    } else {
      clash = "Kept separate, because a yes doesn't fit with the other answers."
      questions.compare(confirmed.comparison, :open, clash)
    }
  }

  for at, likely in matches {
    if answers[at] is none and likely.is_likely and is_undecided(groups, likely.pairs, distinct) {
      _ = join(edit groups, likely.pairs, distinct)
      questions.compare(likely.comparison, :assumed, "Counted once.")
    }
  }

  // One question is enough for two groups, however many rows each is in.
  var open = List<Match>(), asked = Set<List<Size>>()
  for at, doubtful in matches {
    if answers[at] is not none or not is_undecided(groups, doubtful.pairs, distinct) { continue }
    involved = doubtful.pairs.flat_map(pair => [groups.group_of[pair.a], groups.group_of[pair.b]])
    if asked.add(involved.sorted()) {
      questions.compare(doubtful.comparison, :open, "Counted separately, so perhaps twice.")
      open.push(doubtful)
    }
  }

  open
}

fn keep_apart(edit groups: Grouping, pairs: [Pair]) {
  claim groups.group_of == (old groups).group_of and groups.follows(old groups)
  claim are_kept_apart(pairs, old groups, groups)

  for pair in pairs { groups.keep_apart(pair) }
}

fn is_undecided(groups: Grouping, pairs: [Pair], distinct: Set<Size>) -> Bool {
  pairs.any(pair => not groups.is_together(pair) and may_join(groups, pair, distinct))
}

fn may_join(groups: Grouping, pair: Pair, distinct: Set<Size>) -> Bool {
  not (distinct.has(groups.group_of[pair.a]) and distinct.has(groups.group_of[pair.b]))
    and groups.can_join(pair)
}

// Returns whether any of the pairs ends up together. A group stays known by its `distinct` item.
fn join(edit groups: Grouping, pairs: [Pair], distinct: Set<Size>) -> Bool {
  claim groups.follows(old groups)
  claim every colors: List<Size> {
    if (old groups).respects(colors) and every pair in pairs { pair.has_one_color(colors) } {
      groups.respects(colors)
    }
  }

  for pair in pairs {
    if not may_join(groups, pair, distinct) { continue }
    is_b_kept = distinct.has(groups.group_of[pair.b])
    groups.join(if is_b_kept { Pair { a: pair.b, b: pair.a } } else { pair })
  }

  pairs.any(pair => groups.is_together(pair))
}
