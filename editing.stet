// Edits the item at a flat position. Each edit returns the flat ranges that changed, in order, with
// one for each occurrence.

part of arrangement

// A shared edit changes the pattern that holds the item, and so every occurrence of the item. A
// local edit detaches this occurrence first, and changes only it.
pub type Scope = local | shared

// Replaces an item with another.
pub fn Arrangement.set(
  edit self,
  position: Int,
  take item: T,
  scope: Scope,
) -> ignorable List<Change> fails Refusal {
  claim if fails { identical(self, old self) }

  @replace(position, [:item(item)], scope)
}

// Removes an item.
pub fn Arrangement.remove(edit self, position: Int, scope: Scope) -> ignorable List<Change>
    fails Refusal {
  claim if fails { identical(self, old self) }

  @replace(position, [], scope)
}

// Inserts parts just before an item. A trimmed placement shows them if it shows that item.
pub fn Arrangement.insert_before(
  edit self,
  position: Int,
  take parts: List<Part<T>>,
  scope: Scope,
) -> ignorable List<Change> fails Refusal {
  claim if fails { identical(self, old self) }

  changes = @replace(position, parts + [@item_part(position)], scope)
  changes.map(change => change.without_last()).filter(change => not change.is_empty())
}

// Inserts parts just after an item. A trimmed placement shows them if it shows that item.
pub fn Arrangement.insert_after(
  edit self,
  position: Int,
  take parts: List<Part<T>>,
  scope: Scope,
) -> ignorable List<Change> fails Refusal {
  claim if fails { identical(self, old self) }

  changes = @replace(position, [@item_part(position)].list() + parts, scope)
  changes.map(change => change.without_first()).filter(change => not change.is_empty())
}

// Replaces an item with any number of parts. A trimmed placement that showed it shows them all.
pub fn Arrangement.replace(
  edit self,
  position: Int,
  take parts: List<Part<T>>,
  scope: Scope,
) -> ignorable List<Change> fails Refusal {
  claim if fails { identical(self, old self) }

  path = @locate(position)
  new = @measure(parts)
  match scope {
    :shared => {
      holder = path[path.size - 1]
      @splice(holder.pattern, Range.at(holder.index, 1), new)
    }
    :local => {
      change = Change.at(position, 1, new.size())
      @check_local(path, new)
      @replace_locally(path, new)
      [change]
    }
  }
}

fn Arrangement.item_part(self, position: Int) -> Part<T> fails Refusal {
  :item(@get(position) else fail :no_such_position(position))
}

// This comes before the detaching, so that a refused edit leaves no copies behind.
fn Arrangement.check_local(self, path: [Step], new: Pattern<T>) fails Refusal {
  for step in path {
    _ = checked_size(@patterns[step.pattern].size() + new.size() - 1)
  }

  // The rest of the path will be copied, and it's fine for a copy to contain its original.
  first_shared = path.find_where(step => @links.is_shared(step.pattern)) else path.size
  in_place = Set.of(path[..first_shared].map(step => step.pattern))
  if new.first_placed(inner => in_place.has(inner)) is some(inner) { fail :cycle(inner) }
}

// Once it's detached, each pattern on the path has one placement, so no other part needs a look.
fn Arrangement.replace_locally(edit self, take path: List<Step>, take new: Pattern<T>) {
  _ = @detach_path(edit path)
  growth = new.size() - 1
  holder = path[path.size - 1]
  @replace_parts(holder.pattern, Range.at(holder.index, 1), new)
  for step in path[..path.size - 1] {
    @patterns[step.pattern].refit([Refit { index: step.index, shift: 0, growth }])
  }
}
