// Edits the item at a flat position. Each edit returns the flat ranges that changed, in order, with
// one for each occurrence.

part of arrangement

// A shared edit changes the pattern that holds the item, and so every occurrence of the item. A
// local edit detaches this occurrence first, and changes only it.
pub type Scope = local | shared

// Replaces an item with another.
pub fn Arrangement.set(
  edit self,
  position: Int,
  take item: T,
  scope: Scope,
) -> ignorable List<Change> fails Refusal {
  spec was = old self
  spec is_item = 0 <= position < was.flat().size

  claim if fails { identical(self, was) }
  claim if scope is :local { succeeds == is_item }
  claim if succeeds and scope is :local {
    @has_one_change(was, result, position, 1, [old item])
      and @is_local_edit_of(was, was.locate(position))
  }

  claim if scope is :local { @spares_held(was, []) }
  claim if succeeds and scope is :shared {
    @is_shared_edit_at(was, was.locate(position), [:item(old item)])
  }

  @replace(position, [:item(item)], scope)
}

// Removes an item.
pub fn Arrangement.remove(edit self, position: Int, scope: Scope) -> ignorable List<Change>
    fails Refusal {
  spec was = old self
  spec is_item = 0 <= position < was.flat().size

  claim if fails { identical(self, was) }
  claim if scope is :local { succeeds == is_item }
  claim if succeeds and scope is :local {
    @has_one_change(was, result, position, 1, []) and @is_local_edit_of(was, was.locate(position))
  }

  claim if scope is :local { @spares_held(was, []) }
  claim if succeeds and scope is :shared { @is_shared_edit_at(was, was.locate(position), []) }

  @replace(position, [], scope)
}

// Inserts parts just before an item. A trimmed placement shows them if it shows that item.
pub fn Arrangement.insert_before(
  edit self,
  position: Int,
  take parts: List<Part<T>>,
  scope: Scope,
) -> ignorable List<Change> fails Refusal {
  spec was = old self
  spec is_item = 0 <= position < was.flat().size

  claim if fails { identical(self, was) }
  claim if scope is :local {
    succeeds == (is_item and was.allows_local_edit(was.locate(position), old parts, 0))
  } by {
    if is_item {
      item_is_put_back(was, was.locate(position), old parts, was.flat()[position])
    }
  }

  claim if succeeds and scope is :local {
    @has_one_change(was, result, position, 0, was.spell(old parts))
      and @is_local_edit_of(was, was.locate(position))
  }

  claim if scope is :local { @spares_held(was, old parts) }
  claim if succeeds and scope is :shared {
    @is_shared_edit_at(was, was.locate(position), old parts + [:item(was.flat()[position])])
  }

  @insert_beside(position, :before, parts, scope)
}

// Inserts parts just after an item. A trimmed placement shows them if it shows that item.
pub fn Arrangement.insert_after(
  edit self,
  position: Int,
  take parts: List<Part<T>>,
  scope: Scope,
) -> ignorable List<Change> fails Refusal {
  spec was = old self
  spec is_item = 0 <= position < was.flat().size

  claim if fails { identical(self, was) }
  claim if scope is :local {
    succeeds == (is_item and was.allows_local_edit(was.locate(position), old parts, 0))
  } by {
    if is_item {
      item_is_put_back(was, was.locate(position), old parts, was.flat()[position])
    }
  }

  claim if succeeds and scope is :local {
    @has_one_change(was, result, position + 1, 0, was.spell(old parts))
      and @is_local_edit_of(was, was.locate(position))
  }

  claim if scope is :local { @spares_held(was, old parts) }
  claim if succeeds and scope is :shared {
    @is_shared_edit_at(was, was.locate(position), [Part<T>.item(was.flat()[position])] + old parts)
  }

  @insert_beside(position, :after, parts, scope)
}

// Replaces an item with any number of parts. A trimmed placement that showed it shows them all.
pub fn Arrangement.replace(
  edit self,
  position: Int,
  take parts: List<Part<T>>,
  scope: Scope,
) -> ignorable List<Change> fails Refusal {
  spec was = old self
  spec is_item = 0 <= position < was.flat().size

  claim if fails { identical(self, was) }
  claim if scope is :local {
    succeeds == (is_item and was.allows_local_edit(was.locate(position), old parts, 1))
  }

  claim if succeeds and scope is :local {
    @has_one_change(was, result, position, 1, was.spell(old parts))
      and @is_local_edit_of(was, was.locate(position))
  }

  claim if scope is :local { @spares_held(was, old parts) }
  claim if succeeds and scope is :shared {
    @is_shared_edit_at(was, was.locate(position), old parts)
  }

  path = @locate(position)
  holder = path[path.size - 1]
  splice = @splice_of_parts(holder.pattern, Range.at(holder.index, 1), @measure(parts))
  prove is_measured(@patterns[holder.pattern], @patterns)
  prove removed_by(splice) == 1 and splice.change.before.start == holder.offset
  match scope {
    :shared => @replace_everywhere(holder.pattern, splice)
    :local => @replace_locally(path, splice, on_cycle: :refuse)
  }
}

// Whether the item at the end of a path has been replaced in the pattern that holds it.
pub spec fn Arrangement.is_shared_edit_at(
  self,
  before: Arrangement<T>,
  path: [Step],
  new: [Part<T>],
) -> Bool {
  path.last() is some(holder)
    and @is_shared_edit_of(before, holder.pattern, holder.index, holder.index + 1, new)
}

type Side = before | after

// Replaces an item with itself and the new parts, and leaves the item out of what's reported.
fn Arrangement.insert_beside(
  edit self,
  position: Int,
  side: Side,
  take parts: List<Part<T>>,
  scope: Scope,
) -> List<Change> fails Refusal {
  item = @item_part(position)

  // If the parts show nothing, that would list every occurrence of the item, only to report none.
  if scope is :shared and parts.all(part => @part_size(part) == 0) {
    path = @locate(position)
    holder = path[path.size - 1]
    return @insert_parts(holder.pattern, holder.index + if side is :after { 1 } else { 0 }, parts)
  }

  changes = match side {
    :before => @replace(position, parts + [item], scope).map(change => change.without_last())
    :after =>
      @replace(position, [item].list() + parts, scope).map(change => change.without_first(1))
  }

  changes.filter(change => not change.is_empty())
}

fn Arrangement.item_part(self, position: Int) -> Part<T> fails Refusal {
  claim succeeds == (0 <= position < @flat().size)
  claim if succeeds { result is :item(item) and identical(item, @flat()[position]) }

  :item(@get(position) else fail :no_such_position(position))
}
