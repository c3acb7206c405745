import random
import ./plan { plan }
import ./record { Field, FieldId, Group, Record }

// A record's sets of fields, as they're being drawn.
type Sketch { field_count: Int = 0, sets: List<List<FieldId>> = [] }

fn Sketch.new_field(edit self) -> FieldId {
  @field_count += 1
  FieldId(@field_count - 1)
}

// Adds 150 sets around the core, each inside the next, and returns the last. They may overlap no
// other set, or each overlap a pair of its own, or all be linked by a line of pairs.
fn Sketch.nest(edit self, edit rng: random.Rng, core: [FieldId]) -> List<FieldId> {
  style = rng.below(3)
  var layer = core.list()
  for depth in 0..150 {
    added = @new_field()
    if style == 1 and depth > 0 { @sets.push([layer[layer.size - 1], added]) }
    layer.push(added)
    @sets.push(layer)
    if style == 2 {
      partner = @new_field()
      @sets.push([added, partner])
      layer.push(partner)
    }
  }

  layer
}

// A small record, with a deep nest of groups around some of its fields, and another around it all.
// The last groups join a few of its fields to each other, and often to one outside.
fn nested_record(edit rng: random.Rng) -> Record {
  var sketch = Sketch {}
  cores = List.filled_by(rng.between(4, 12), _ => sketch.new_field())
  slots = cores.map(core => if rng.chance(0.3) { sketch.nest(edit rng, [core]) } else { [core] })
  for _ in 0..rng.between(2, 9) {
    size = rng.between(2, 4)
    first = rng.below(slots.size - size + 1)
    sketch.sets.push(slots[first..first + size].flat_map(slot => slot))
  }

  _ = sketch.nest(edit rng, slots.flat_map(slot => slot))
  rng.shuffle(edit sketch.sets)

  outside = [sketch.new_field(), sketch.new_field()]
  for _ in 0..20 {
    var set = rng.sample(cores, rng.between(1, 3))
    if rng.chance(0.7) { set.push(outside[rng.below(2)]) }
    sketch.sets.push(set)
  }

  Record {
    fields: List.filled(sketch.field_count, Field { name: "f", size: 1, align: 1 }),
    groups: sketch.sets.map(set => Group { name: "g", members: set.sorted() }),
  }
}

// Explaining a split takes time in proportion to the square of the groups that are searched.
test "a conflict among a few groups is found without searching the nests around it" (seed: u64) {
  var rng = random.new(seed)
  record = nested_record(edit rng)
  layout = plan(record).layout
  runs = record.groups.map(group => layout.runs(group.members))
  kept_runs = runs.map(own => if own.size == 1 { some(own[0]) } else { none })

  var overlaps = Overlaps(record.fields.size, kept_runs)
  var orderings = Orderings(record.fields.size)
  for rank, own in runs {
    if orderings.keep_together(record.groups[rank].members) {
      overlaps.admit(Rank(rank))
    } else {
      _ = find_rivals(edit overlaps, own, orderings.blockers.map(id => layout.positions[id]))
      expect overlaps.found.size <= 64
    }
  }
}
