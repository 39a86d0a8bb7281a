// Adding a value, which makes the grid's next edition.
part of grids

// How many values had been added at some time. Each edition has its block at that position.
pub type Edition = Size

// Puts the value last in its category. Returns false if the category already has it.
pub fn Grid.add_value(edit self, category: Name, value: Name) -> Bool {
  claim if succeeds and result { @extends(old self) } else { identical(self, old self) }

  at = @categories.find_where(known => known.name == category)
    else fail no_such_category("category")
  if @categories[at].values.has(value) { return false }

  var block = Block { ..whole_block(@categories), first: @size() }
  block.spans[at] = Span { from: @categories[at].values.size, size: 1 }
  @categories = with_value(@categories, at, value)
  @blocks.push(block)
  true
}

// Whether this has all the names, values and blocks of `before`, and one more block after them.
pub fn Grid.extends(self, before: Grid) -> Bool {
  @blocks.size == before.blocks.size + 1
    and @blocks[..before.blocks.size] == before.blocks
    and @blocks[before.blocks.size].first == before.size()
    and @categories.size == before.categories.size
    and every at, was in before.categories {
      @categories[at].name == was.name
        and @categories[at].values.first_items(was.values.size) == was.values
    }
}
