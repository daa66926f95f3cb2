// A plain model of what the server keeps, and how it answers a write. It makes each write on a
// copy, and keeps that only if every skeleton is still one animal.
import ./bones { Bone, BoneType, Side }
import ./model { Tenths, is_between }
import ./samples
import ./views { BoneRecord }

pub type Write =
  | set_type(name: Text, is_paired: Bool, count: Int)
  | delete_type(Text)
  | set_proportion(Tenths)
  | delete_proportion(kind: Text, to: Text)
  | set_chaining(Bool)
  | record(BoneRecord)
  | correct(BoneRecord)
  | delete_bone(Text)
  | propose
  | delete_skeleton(Int)
  | assign(id: Int, label: Text, joins: Text?)
  | release(id: Int, label: Text)
  | merge(id: Int, from: Int)

// A conflict has its code.
pub type Answer = done | invalid | not_found | conflict(Text)

pub data Dig {
  kinds: Map<Text, BoneType> = Map(),
  proportions: List<Tenths> = [],
  is_chaining: Bool = false,
  records: Map<Text, BoneRecord> = Map(),
  skeletons: Map<Int, List<List<Text>>> = Map(),  // Each inner list labels the pieces of one bone.
  last_id: Int = 0,
}

pub fn Dig.write(edit self, write: Write) -> Answer {
  var changed = copy self
  answer = changed.write_unchecked(write)
  if answer is not :done { return answer }
  if changed.is_chaining and changed.has_contradiction() {
    return :conflict("contradictory_proportions")
  }

  if not changed.skeletons.all((id, _) => changed.is_one_animal(changed.parts(id))) {
    return :conflict("does_not_fit")
  }

  self = changed
  :done
}

pub fn Dig.write_unchecked(edit self, write: Write) -> Answer {
  match write {
    :set_type(name, is_paired, count) => {
      if @has_bones_of(name) and @kinds[name].is_paired != is_paired {
        return :conflict("type_in_use")
      }

      @kinds[name] = BoneType { id: Int(name[0]), name, is_paired, count }
    }
    :delete_type(name) => {
      if @has_bones_of(name) { return :conflict("type_in_use") }
      if @proportions.any(each => each.kind == name or each.to == name) {
        return :conflict("has_proportions")
      }

      _ = @kinds.swap_remove(name) else return :not_found
    }
    :set_proportion(new) => {
      if not (@kinds.has(new.kind) and @kinds.has(new.to)) { return :not_found }
      if new.kind == new.to and not (new.low < 10 < new.high) { return :invalid }
      @proportions.retain(each => not is_between(each, new.kind, new.to))
      @proportions.push(new)
    }
    :delete_proportion(kind, to) => {
      at = @proportions.find_where(each => is_between(each, kind, to)) else return :not_found
      @proportions.remove(at)
    }
    :set_chaining(is_on) => @is_chaining = is_on
    :record(new) => {
      if not @makes_sense(new) { return :invalid }
      if @records.has(new.label) { return :conflict("label_taken") }
      @records[new.label] = new
    }
    :correct(new) => {
      if not @records.has(new.label) { return :not_found }
      if not @makes_sense(new) { return :invalid }
      @records[new.label] = new
    }
    :delete_bone(label) => {
      _ = @records.swap_remove(label) else return :not_found
      @make_loose(label)
    }
    :propose => {
      @last_id += 1
      @skeletons[@last_id] = []
    }
    :delete_skeleton(id) => _ = @skeletons.swap_remove(id) else return :not_found
    :assign(id, label, joins) => return @assign(id, label, joins)
    :release(id, label) => {
      if @holder(label) != id { return :not_found }
      @make_loose(label)
    }
    :merge(id, from) => {
      if not @skeletons.has(id) { return :not_found }
      if from == id { return :invalid }
      moved = @skeletons.swap_remove(from) else return :invalid
      @skeletons[id].append(moved)
    }
  }

  :done
}

fn Dig.assign(edit self, id: Int, label: Str, joins: Text?) -> Answer {
  if not @skeletons.has(id) { return :not_found }
  if not @records.has(label) { return :invalid }
  if @holder(label) is not none { return :conflict("not_loose") }

  edit parts = @skeletons[id]
  if joins is some(other) {
    at = parts.find_where(labels => labels.has(other)) else return :invalid
    parts[at].push(label)
    parts[at].sort()
  } else {
    parts.push([label])
  }

  :done
}

fn Dig.make_loose(edit self, label: Str) {
  edit parts = @skeletons[@holder(label) else return]
  for edit labels in parts { labels.retain(each => each != label) }
  parts.retain(labels => not labels.is_empty())
}

fn Dig.has_bones_of(self, name: Str) -> Bool { @records.any((_, record) => record.kind == name) }

fn Dig.makes_sense(self, record: BoneRecord) -> Bool {
  kind = @kinds.get(record.kind) else return false
  if kind.is_paired { record.side is not :midline } else { record.side is :midline }
}

// Some chain says that a bone is too long for itself.
fn Dig.has_contradiction(self) -> Bool {
  @kinds.any((name, _) => {
    model.chains(@proportions, [name], name).any(chain => model.exceeds(@proportions, chain, 1, 1))
  })
}

// ## Reading it

pub fn Dig.holder(self, label: Str) -> Int? {
  for id, parts in @skeletons {
    if parts.any(labels => labels.has(label)) { return id }
  }

  none
}

pub fn Dig.bone(self, label: Str) -> Bone {
  BoneRecord { kind, side, length_mm, is_broken, maturity, layer, .. } = @records[label]
  Bone { label, kind: @kinds[kind], side, length_mm, is_broken, maturity, layer }
}

pub fn Dig.parts(self, id: Int) -> List<List<Bone>> {
  @skeletons[id].map(labels => labels.map(label => @bone(label)))
}

// Returns the skeleton's parts as they'd be with the bone in each place. The empty place is last.
fn Dig.placings(self, id: Int, label: Str) -> List<List<List<Bone>>> {
  (parts, bone) = (@parts(id), @bone(label))
  List.filled_by(parts.size + 1, at => {
    var grown = copy parts
    if at < parts.size { grown[at].push(bone) } else { grown.push([bone]) }
    grown
  })
}

// Says whether the bone could join each of the skeleton's bones, and last whether it could go
// alone.
pub fn Dig.fits(self, id: Int, label: Str) -> List<Bool> {
  @placings(id, label).map(grown => @is_one_animal(grown))
}

pub fn Dig.has_room(self, id: Int, label: Str) -> Bool {
  @placings(id, label).any(grown => {
    model.can_give_sides(grown) and grown.all(pieces => model.is_one_animal([copy pieces]))
  })
}

// Returns the code of each clash, with the label of the skeleton's bone that it's with.
pub fn Dig.clashes(self, id: Int, bone: Bone) -> Set<(Text, Text)> {
  var found = Set<(Text, Text)>()
  for other in @parts(id).flat_map(pieces => copy pieces) {
    if bone.layer != other.layer { found.add(("other_layer", other.label)) }
    if Set.of([bone.maturity, other.maturity, :unknown]).size == 3 {
      found.add(("other_maturity", other.label))
    }

    if not @is_in_proportion([[bone, other]]) {
      could_grow_to_fit = @is_in_proportion([[Bone { ..copy bone, is_broken: true }, other]])
      found.add((if could_grow_to_fit { "too_short" } else { "too_long" }, other.label))
    }
  }

  found
}

const all_lengths: List<Int> = List.filled_by(20_000, at => at + 1)

// Returns a gap's least and greatest lengths, by trying whole bones of that type.
pub fn Dig.lengths(self, id: Int, kind: BoneType) -> (Int?, Int?) {
  too_short = all_lengths.partition_point(length_mm => @gets(id, kind, length_mm, "too_short"))
  not_too_long =
    all_lengths.partition_point(length_mm => not @gets(id, kind, length_mm, "too_long"))
  (
    if too_short == 0 { none } else { too_short + 1 },
    if not_too_long == all_lengths.size { none } else { not_too_long },
  )
}

fn Dig.gets(self, id: Int, kind: BoneType, length_mm: Int, code: Str) -> Bool {
  @clashes(id, samples.whole("X", kind, :unknown, length_mm)).any(clash => clash.0 == code)
}

// Counts how many more bones of a type would fit on a side, by adding them until one doesn't.
pub fn Dig.room(self, id: Int, kind: BoneType, side: Side) -> Int {
  var grown = @parts(id)
  held = grown.size
  while model.can_give_sides(grown) { grown.push([samples.whole("X", kind, side)]) }
  grown.size - held - 1
}

fn Dig.is_one_animal(self, parts: [List<Bone>]) -> Bool {
  model.is_one_animal(parts) and @is_in_proportion(parts)
}

fn Dig.is_in_proportion(self, parts: [List<Bone>]) -> Bool {
  model.is_in_proportion(@proportions, parts)
    and (not @is_chaining or model.meets_every_chain(@proportions, parts))
}
