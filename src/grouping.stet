// Joins numbered items into groups, without ever joining two that are known to differ.

pub data Pair { a: Size, b: Size }

// A group is known by one of its items.
pub type Grouping { pub readonly group_of: List<Size>, pub readonly apart: List<Pair> = [] }
  // No chain of joins brings together two items that are to be kept apart.
  claim every pair in @apart {
    pair.a < @group_of.size and pair.b < @group_of.size and @group_of[pair.a] != @group_of[pair.b]
  }

  claim every group in @group_of { group < @group_of.size and @group_of[group] == group }

// Whether the items in each group all have the same color. Claims use this to say what isn't
// joined: if the groups respect every coloring that some pairs do, only chains of those pairs
// joined them.
pub spec fn Grouping.respects(self, colors: [Size]) -> Bool {
  colors.size == @group_of.size and every a in 0..colors.size {
    every b in 0..colors.size {
      if @group_of[a] == @group_of[b] { colors[a] == colors[b] }
    }
  }
}

// Whether this has kept together all that `earlier` had together, and apart all that it had apart.
pub spec fn Grouping.follows(self, earlier: Grouping) -> Bool {
  earlier.respects(@group_of) and every pair in earlier.apart { @apart.has(pair) }
}

pub spec fn Pair.has_one_color(self, colors: [Size]) -> Bool {
  @a < colors.size and @b < colors.size and colors[@a] == colors[@b]
}

// Each item starts in a group of its own.
pub fn Grouping.new(size: Size) -> Grouping {
  Grouping { group_of: List.filled_by(size, item => item) }
}

pub fn Grouping.is_together(self, pair: Pair) -> Bool { @group_of[pair.a] == @group_of[pair.b] }

// This does nothing if the two are together already.
pub fn Grouping.keep_apart(edit self, pair: Pair) {
  claim @apart == if @is_together(pair) { old @apart } else { old @apart + [pair] }
  claim @group_of == old @group_of

  if not @is_together(pair) { @apart.push(pair) }
}

pub fn Grouping.can_join(self, pair: Pair) -> Bool {
  first = @group_of[pair.a]
  second = @group_of[pair.b]
  not @apart.any(other => {
    (@group_of[other.a] == first and @group_of[other.b] == second)
      or (@group_of[other.a] == second and @group_of[other.b] == first)
  })
}

// Moves b's group into a's, if it can.
pub fn Grouping.join(edit self, pair: Pair) {
  claim @is_together(pair) == (old self).can_join(pair)
  claim @apart == old @apart
  claim @follows(old self)
  claim every colors: List<Size> {
    if (old self).respects(colors) and pair.has_one_color(colors) { @respects(colors) }
  }

  if not @can_join(pair) { return }
  kept = @group_of[pair.a]
  dropped = @group_of[pair.b]
  @group_of = @group_of.map(group => if group == dropped { kept } else { group })
}
