// A street address's words, once the unit is out of them: a building's name, a house number and a
// street, and a block such as "Bldg 2".
import ./token { Token }
import ./vocabulary { abbreviated, is_block_word, is_house_number, is_unit_number }

pub type Street { words: List<Text>, blocks: List<List<Text>> }

pub fn Street.new(written: [Token]) -> Street {
  var words = abbreviated(written.map(each => each.spelled()))
  blocks = take_blocks(edit words)
  Street { words, blocks }
}

// Puts a building's name before the street, unless it's already there.
pub fn Street.add_name(edit self, name: [Text]) {
  if @words.first_items(name.size) != name { @words = name + @words }
}

pub fn Street.take_blocks_from(edit self, edit words: List<Text>) {
  @blocks.append(take_blocks(edit words))
}

// Returns the words of its blocks, in an order that doesn't depend on where they were written.
pub fn Street.block(self) -> List<Text> {
  var blocks = @blocks.sorted()
  blocks.dedup()
  blocks.flat_map(each => each)
}

pub fn Street.spelled(self) -> Text {
  if @blocks.is_empty() { @words.join(" ") } else { (@words + @block()).join(" ") }
}

// Removes the blocks from both ends of these words, and returns each one's two words.
fn take_blocks(edit words: List<Text>) -> List<List<Text>> {
  var blocks = List<List<Text>>()
  while is_block(words.first_items(2)) {
    blocks.push(words[..2])
    words.remove_range(0, 2)
  }

  while is_block(words.last_items(2)) { blocks.push(words.split_off(words.size - 2)) }
  blocks
}

fn is_block(words: [Text]) -> Bool {
  words is [kind, number] and is_block_word(kind) and is_unit_number(number)
}

// Returns the shorter ways to give a tidied street, without its block or its building's name.
pub fn shorter_forms(street: Str) -> List<Text> {
  if is_house_number(street.cut(' ').0) and not street.split(' ').any(word => is_block_word(word)) {
    return []
  }

  whole = street.split(' ').map(word => "{word}")
  var bare = copy whole, forms = List<Text>()
  _ = take_blocks(edit bare)
  for start, word in bare {
    for form in [whole[start..], bare[start..]] { forms.push_unique(form.join(" ")) }
    if is_house_number(word) { break }
  }

  forms.filter(form => form != street)
}
