// Random fonts that use all of the input format: several tags, empty tables, and links anywhere in
// a table. A sketch has a table's fields as they're written, so it owes nothing to the parser.
import codec
import random { Rng }

pub type Field =
  | bytes(List<u8>)
  | fill(count: Int, byte: u8)
  | offset16(target: Int, tag: List<u8>?)
  | offset32(target: Int)
  | type16(lookup_type: u16, extension: u16)

pub data Sketch { fields: List<Field> = [] }

// The tags have different sizes, and some begin with others.
const tags: List<List<u8>> = [[0xff], [0xff, 0xff], [0xff, 0xff, 0, 1, 2], [0xfe, 1], [0, 0, 0]]

// Some of these differ from a tag only in their last byte.
const openings: List<List<u8>> = [[1], [0xfe, 0], [0, 0, 1], [0, 1, 0xff, 0xff]]

// The font may fit at once, need any of the repairs, or be hopeless.
pub fn random_sketches(seed: Int, max_tables: Int) -> List<Sketch> {
  var rng = random.new(seed)
  count = 1 + rng.below(max_tables)

  // Links go forward in this order, so a table may be described before its parents.
  var ids = List.filled_by(count, id => id)
  rng.shuffle(edit ids[1..])

  var sketches = List.filled(count, Sketch {}), parents: List<Int> = [0], tagged = Set<Int>()
  usual_size = [100_000, 250_000, 500_000][rng.below(3)] / count
  sketches[0].fields = random_data(edit rng, usual_size)
  for child in ids[1..] {
    is_empty = rng.chance(0.15)
    for _ in 0..1 + rng.below(3) {
      link = random_link(edit rng, child, may_widen: not is_empty)
      if link is :offset16(_, some(_)) { tagged.add(child) }
      sketches[parents[rng.below(parents.size)]].fields.push(link)
    }

    if is_empty { continue }
    sketches[child].fields = random_data(edit rng, usual_size)
    parents.push(child)
  }

  for edit sketch in sketches { rng.shuffle(edit sketch.fields) }
  for id in tagged {
    sketches[id].fields.insert(0, :bytes(openings[rng.below(openings.size)]))
  }

  sketches
}

// The same font, with some of its tables turned into lookups.
pub fn random_sketches_with_lookups(seed: Int, max_tables: Int) -> List<Sketch> {
  var rng = random.new(seed), sketches = random_sketches(seed, max_tables)
  share = [0.2, 0.5, 0.8][rng.below(3)]
  for edit sketch in sketches {
    is_lookup = rng.chance(share)
    for edit field in sketch.fields {
      if field is :offset16(target, some(_)) | :offset32(target) and is_lookup {
        field = :offset16(target, none)
      } else if field is :offset16(target, some(_)) and rng.chance(0.3) {
        field = :offset16(target, [0, 1, 0, 2])  // Its stub looks just like a record.
      }
    }

    if not is_lookup { continue }

    // One lookup's type may be another's extension. An opening has to stay first.
    has_opening = sketch.fields.first() is some(:bytes(bytes)) and openings.has(bytes)
    at = rng.between(Int(has_opening), sketch.fields.size)
    (lookup_type, extension) = [(2, 9), (2, 7), (9, 2), (0xff02, 1)][rng.below(4)]
    sketch.fields.insert(at, :type16(u16(lookup_type), u16(extension)))
  }

  sketches
}

// A font in which some shared tables are spelled out again for one of their links, and some of
// those repeats are changed a little. A repeat may come before its original.
pub fn random_sketches_with_repeats(seed: Int, max_tables: Int) -> List<Sketch> {
  var rng = random.new(seed), sketches = random_sketches_with_lookups(seed, max_tables)
  if rng.chance(0.5) { add_wide_twins(edit rng, edit sketches) }
  for _ in 0..rng.below(6) * sketches.size {
    parent = rng.below(sketches.size)
    if sketches[parent].fields.is_empty() { continue }
    index = rng.below(sketches[parent].fields.size)
    target = sketches[parent].fields[index].target() else continue
    if sketches.sum(each => each.fields.count(field => field.target() == target)) < 2 { continue }

    sketches[parent].fields[index] = sketches[parent].fields[index].leading_to(sketches.size)
    repeat = Sketch { fields: sketches[target].fields.flat_map(field => respell(edit rng, field)) }
    sketches.push(repeat)
  }

  var order = List.filled_by(sketches.size, id => id)
  rng.shuffle(edit order[1..])
  order.map(id => sketches[id].relinked(target => order.find(target) else panic("it's a table")))
}

// Gives the root two tables that may differ in their tags, and whose links may have to be widened.
fn add_wide_twins(edit rng: Rng, edit sketches: List<Sketch>) {
  (first_leaf, size) = (sketches.size, rng.between(65_520, 65_560))
  for byte in [u8(1), 2] { sketches.push(Sketch { fields: [:fill(size, byte)] }) }
  for _ in 0..2 {
    sketches[0].fields.push(:offset16(sketches.size, none))
    fields = List<Field>.filled_by(2, i => :offset16(first_leaf + i, tags[rng.below(2)]))
    sketches.push(Sketch { fields })
  }
}

// Usually gives fields that mean the same, and otherwise ones that nearly do.
fn respell(edit rng: Rng, field: Field) -> List<Field> {
  is_changed = rng.chance(0.1)
  match field {
    :fill(count, byte) if count > 0 => [
      :fill(count - 1, byte),
      :fill(0, 7),
      :bytes([if is_changed { byte ^ 1 } else { byte }]),
    ]
    :bytes(bytes) => bytes.map(byte => Field.fill(1, byte))
    :offset16(target, some(tag)) if rng.chance(0.3) => [
      :offset16(target, if rng.chance(0.5) { none } else { tag + [7] }),
    ]
    :offset32(target) if is_changed => [:offset16(target, none), :bytes([0, 0])]
    :type16(lookup_type, _) if is_changed => [:type16(lookup_type, 0x33)]
    else => [field]
  }
}

pub fn Field.target(self) -> Int? {
  if self is :offset16(target, _) | :offset32(target) { target } else { none }
}

fn Field.leading_to(self, target: Int) -> Field {
  if self is :offset16(_, tag) { :offset16(target, tag) } else { :offset32(target) }
}

fn Sketch.relinked(self, new_target: fn(Int) -> Int) -> Sketch {
  fields = @fields.map(field => {
    target = field.target() else return field
    field.leading_to(new_target(target))
  })

  Sketch { fields }
}

fn random_link(edit rng: Rng, target: Int, may_widen: Bool) -> Field {
  match rng.below(7) {
    0 => :offset32(target)
    1..=3 if may_widen => :offset16(target, tags[rng.below(tags.size)])
    else => :offset16(target, none)
  }
}

fn random_data(edit rng: Rng, usual_size: Int) -> List<Field> {
  List<Field>.filled_by(rng.below(5), _ => {
    if rng.chance(0.6) { return :fill(rng.below(usual_size), u8(rng.below(256))) }
    :bytes(List.filled_by(1 + rng.below(4), _ => u8(rng.below(256))))
  })
}

pub fn description(sketches: [Sketch]) -> Text {
  shared_by_hand(sketches, List.filled_by(sketches.size, id => id))
}

// The description in which each table gives way to the one that `firsts` has for it.
pub fn shared_by_hand(sketches: [Sketch], firsts: [Int]) -> Text {
  var text = ""
  for id, sketch in sketches {
    if firsts[id] != id { continue }
    text.add("table t{id}\n")
    for field in sketch.relinked(target => firsts[target]).fields {
      text.add(match field {
        :bytes(bytes) => "bytes {codec.hex(bytes)}\n"
        :fill(count, byte) => "fill {count} {codec.hex([byte])}\n"
        :offset16(target, none) => "offset16 t{target}\n"
        :offset16(target, some(tag)) => "offset16 t{target} wide {codec.hex(tag)}\n"
        :offset32(target) => "offset32 t{target}\n"
        :type16(lookup_type, extension) =>
          "type16 {lookup_type.hex(4)} extension {extension.hex(4)}\n"
      })
    }
  }

  text
}
