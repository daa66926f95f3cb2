// Sends the server a drawn sequence of writes, and compares its replies with dig_model's.
import format
import json { Json }
import keys { KeyChecks }
import random { Rng }
import server/scenarios { Reply, TestClient }
import ../bones { Maturity, Side }
import ../census
import ../dig_model { Answer, Dig, Write }
import ../main { fake_keys, with_server }
import ../model { Tenths }
import ../views { BoneRecord }
import ../wording { Group, Said }
import ./helpers

with scenarios
with Keys, KeyChecks = fake_keys()

test "the server answers drawn requests as a plain model of the dig does" (seed: u64) {
  set_time_limit(2m)
  with_server(() => run(helpers.lead(), seed))
}

test "no drawn write takes a proportion that it doesn't name" (seed: u64) {
  set_time_limit(2m)
  with_server(() => run_without_bones(helpers.lead(), seed))
}

const type_names: List<Text> = ["cervical", "femur", "rib"]
const rare_type: Str = "tibia"  // It seldom has bones, so it can be deleted.

// Draws only types, proportions and chaining. With no bones, nothing else keeps a type from going.
fn run_without_bones(lead: TestClient, seed: u64) {
  var rng = random.new(seed), dig = Dig {}
  for _ in 0..60 {
    (kind, to) = (pick(edit rng, type_names), pick(edit rng, type_names))
    write(lead, edit dig, match rng.below(12) {
      0..=3 => :set_type(kind, rng.below(2) == 0, 1 + rng.below(2))
      4..=5 => :delete_type(kind)
      6..=8 => draw_proportion(edit rng, kind, to)
      9..=10 => :delete_proportion(kind, to)
      else => :set_chaining(rng.below(2) == 0)
    })
  }

  compare_all(lead, dig)
}

fn run(lead: TestClient, seed: u64) {
  var rng = random.new(seed), dig = Dig {}
  for name in type_names + [rare_type] {
    write(lead, edit dig, :set_type(name, name != "cervical", 2))
  }

  // Half of the runs begin with chains, which would otherwise take most of a run to form.
  if rng.below(2) == 0 {
    write(lead, edit dig, :set_chaining(rng.below(3) > 0))
    for _ in 0..8 {
      (kind, to) = (pick(edit rng, dig.kinds.keys()), pick(edit rng, dig.kinds.keys()))
      write(lead, edit dig, draw_proportion(edit rng, kind, to))
    }
  }

  for _ in 0..3 { write(lead, edit dig, :propose) }
  for _ in 0..14 { write(lead, edit dig, :record(draw_record(edit rng, dig))) }

  for step in 1..=60 {
    write(lead, edit dig, draw_write(edit rng, dig))
    if step % 15 == 0 { compare_all(lead, dig) }
  }

  // The skeletons are at their fullest now, so these merges have the most to get wrong.
  for id in dig.skeletons.keys() { write(lead, edit dig, draw_merge(edit rng, dig, id)) }
}

// ## Drawing
// There are few values of each thing, and most bones are alike, so that skeletons fill up.

fn pick<T: Copy>(edit rng: Rng, choices: [T]) -> T { choices[rng.below(choices.size)] }

// Usually returns one of `likely`, so that the request gets past the first checks.
fn pick_mostly<T: Copy>(edit rng: Rng, likely: [T], take other: T) -> T {
  if likely.is_empty() or rng.below(12) == 0 { other } else { pick(edit rng, likely) }
}

fn draw_type(edit rng: Rng) -> Text { pick_mostly(edit rng, type_names, rare_type) }

fn draw_record(edit rng: Rng, dig: Dig) -> BoneRecord {
  kind = draw_type(edit rng)
  is_paired = dig.kinds.get(kind)?.is_paired else true
  sides: List<Side> = if is_paired { [:left, :left, :right, :unknown] } else { [:midline] }
  BoneRecord {
    label: "B{rng.below(40)}",
    kind,
    side: pick_mostly(edit rng, sides, pick(edit rng, Side.all)),
    length_mm: pick(edit rng, [800, 1000, 1100]),
    is_broken: rng.below(3) > 0,
    maturity: pick_mostly(edit rng, [:adult, :adult, :unknown], pick(edit rng, Maturity.all)),
    layer: pick_mostly(edit rng, [1], 2),
  }
}

fn draw_proportion(edit rng: Rng, kind: Str, to: Str) -> Write {
  (low, high) = pick(edit rng, [(7, 9), (9, 11), (11, 14), (5, 20)])
  :set_proportion(Tenths { kind, to, low, high })
}

fn draw_merge(edit rng: Rng, dig: Dig, id: Int) -> Write {
  others = dig.skeletons.keys().filter(each => each != id)
  :merge(id, pick_mostly(edit rng, others, 1 + rng.below(5)))
}

fn draw_write(edit rng: Rng, dig: Dig) -> Write {
  (kind, to) = (draw_type(edit rng), draw_type(edit rng))
  id = pick_mostly(edit rng, dig.skeletons.keys(), 1 + rng.below(5))
  new = draw_record(edit rng, dig)
  label = pick_mostly(edit rng, dig.records.keys(), new.label)
  held = dig.records.keys().filter(each => dig.holder(each) == id)
  loose = pick_mostly(edit rng, dig.records.keys().filter(each => dig.holder(each) is none), label)
  match rng.below(46) {
    0..=2 => :set_type(kind, pick_mostly(edit rng, [kind != "cervical"], false), 1 + rng.below(2))
    3 => :delete_type(pick(edit rng, [kind, rare_type]))
    4..=7 => draw_proportion(edit rng, kind, to)
    8 => :delete_proportion(kind, to)
    9..=12 => :record(new)
    13..=16 => :correct(BoneRecord { ..new, label })
    17 => :delete_bone(label)
    18 | 37 => :propose
    19 => :delete_skeleton(id)
    20..=21 => :release(id, pick_mostly(edit rng, held, label))
    22..=31 => :assign(id, loose, none)
    32..=33 => :set_chaining(rng.below(3) > 0)
    34..=36 => draw_merge(edit rng, dig, id)
    else => {
      alike = held.filter(each => dig.records[each].kind == dig.records.get(loose)?.kind)
      if alike.is_empty() { return :assign(id, loose, none) }
      :assign(id, loose, pick_mostly(edit rng, alike, label))
    }
  }
}

// ## Writing

fn write(lead: TestClient, edit dig: Dig, wanted: Write) {
  before = read_list<ShownProportion>(lead, "/proportions")
  reply = send(lead, dig, wanted)
  expect_proportions_kept(before, read_list<ShownProportion>(lead, "/proportions"), wanted)

  answer: Answer = match reply.status() {
    201 | 204 => :done
    400 => :invalid
    404 => :not_found
    409 => :conflict(reply.text_at("code"))
    else => panic("{reply.status()} {reply.body}")
  }

  expect answer == dig.write(wanted)
  if answer is :done and wanted is :merge(id, _) { compare_skeleton(lead, dig, id) }
  if answer == :conflict("does_not_fit") { compare_misfit(reply, dig, wanted) }
  if answer == :conflict("contradictory_proportions") { compare_contradiction(reply, dig, wanted) }
  if answer == :conflict("not_loose") and wanted is :assign(_, label, _) {
    holder = dig.holder(label) else panic("the model refused a loose bone")
    expect reply.text_at("error") == "that bone is already in skeleton {holder}"
  }
}

// Whatever the model says, a proportion only goes by a write that names its two types.
fn expect_proportions_kept(before: [ShownProportion], after: [ShownProportion], sent: Write) {
  named: List<Text> = match sent {
    :set_proportion(new) => [new.kind, new.to]
    :delete_proportion(kind, to) => [kind, to]
    else => []
  }

  expect before.all(each => after.has(each) or Set.of([each.kind, each.to]) == Set.of(named))
}

// Its types are a loop that can't be met, going round it one way or the other.
fn compare_contradiction(reply: Reply, dig: Dig, wanted: Write) {
  var tried = copy dig
  expect tried.write_unchecked(wanted) is :done
  types = json.decode<List<Text>>(reply.json_at("types"))
  expect Set.of(types).size == types.size
  round = types + [types[0]]
  expect [round, round.reversed()].any(chain => model.exceeds(tried.proportions, chain, 1, 1))
}

data ShownMisfit is Json { skeleton: Int, bone: Text, reasons: List<ShownReason> }

// A refusal's reasons are true of the dig as the write would have left it. If a write is about one
// bone, so is its refusal, which leaves out none of that bone's clashes. A merge's is about a bone
// that it would have moved.
fn compare_misfit(reply: Reply, dig: Dig, wanted: Write) {
  shown = json.decode<ShownMisfit>(reply.body)
  var tried = copy dig
  expect tried.write_unchecked(wanted) is :done
  expect_true_reasons(tried, shown.bone, shown.reasons)
  expect reply.text_at("error") == "{shown.bone} wouldn't fit skeleton {shown.skeleton}"
  expect tried.holder(shown.bone) == shown.skeleton

  (id, label) = match wanted {
    :assign(skeleton, bone, _) => (skeleton, copy bone)
    :correct(new) => (dig.holder(new.label) else panic("a loose bone was refused"), copy new.label)
    :merge(skeleton, from) => {
      expect dig.holder(shown.bone) == from
      (skeleton, copy shown.bone)
    }
    else => return
  }

  expect shown.skeleton == id and shown.bone == label and not shown.reasons.is_empty()
  expect cited_clashes(shown.reasons) == tried.clashes(id, tried.bone(label))
}

fn send(lead: TestClient, dig: Dig, wanted: Write) -> Reply {
  body = json.object()
  match wanted {
    :set_type(name, is_paired, count) =>
      lead.put("/bone-types/{name}", body.put("is_paired", is_paired).put("count", count).finish())
    :delete_type(name) => lead.delete("/bone-types/{name}")
    :set_proportion(new) => lead.put(
      "/proportions/{new.kind}/{new.to}",
      body.put("min", F64(new.low) / 10).put("max", F64(new.high) / 10).finish(),
    )
    :delete_proportion(kind, to) => lead.delete("/proportions/{kind}/{to}")
    :set_chaining(is_on) => lead.put("/chaining", body.put("is_on", is_on).finish())
    :record(new) => lead.post("/bones", json.encode(new))
    :correct(new) => lead.patch("/bones/{new.label}", json.encode(new))
    :delete_bone(label) => lead.delete("/bones/{label}")
    :propose => lead.post("/skeletons", body.put("name", "S{dig.last_id + 1}").finish())
    :delete_skeleton(id) => lead.delete("/skeletons/{id}")
    :assign(id, label, joins) =>
      lead.post("/skeletons/{id}/bones", body.put("label", label).put("joins", joins).finish())
    :release(id, label) => lead.delete("/skeletons/{id}/bones/{label}")
    :merge(id, from) => lead.post("/skeletons/{id}/merge", body.put("from", from).finish())
  }
}

// ## Reading

// Follows `next` to the last page. The path has to have a query.
fn read_list<T: Json + Owned>(lead: TestClient, path: Str) -> List<T> {
  var items = List<T>(), after = ""
  loop {
    page = json.parse(lead.get("{path}{after}").body)
    items.append(page.at("items").decode<List<T>>())
    next = page.at("next").as_text() else return items
    expect items.size <= 80  // No list is longer, so these pages would never end.
    after = "&after={next}"
  }
}

data ShownType is Json { name: Text, is_paired: Bool, count: Int }
data ShownProportion { kind: Text, to: Text, min: F64, max: F64 }
ShownProportion is Json { kind as "type" }
data ShownBone is Json { record: format.Flat<BoneRecord>, skeleton: Int? }
data ShownName is Json { id: Int, name: Text }
data ShownElement is Json { pieces: List<BoneRecord> }

data ShownGap {
  kind: Text,
  missing: Int,
  sides: List<Side>,
  min_length_mm: Int?,
  max_length_mm: Int?,
}

ShownGap is Json { kind as "type" }
data ShownSkeleton is Json { elements: List<ShownElement>, gaps: List<ShownGap> }
data ShownCandidate is Json { bone: BoneRecord, has_empty_place: Bool, could_join: List<Text> }
data ShownReason is Json { code: Text, message: Text, bones: List<Text>, through: List<Text>? }
data ShownExclusion is Json { bone: BoneRecord, reasons: List<ShownReason> }
data ShownCitation is Json { animals: Int, bones: List<Text> }
data ShownMinimum is Json { animals: Int, evidence: List<ShownCitation> }

fn compare_all(lead: TestClient, dig: Dig) {
  expect read_list<ShownType>(lead, "/bone-types") == dig.kinds.keys().sorted().map(name => {
    ShownType { name, is_paired: dig.kinds[name].is_paired, count: dig.kinds[name].count }
  })

  expect read_list<ShownProportion>(lead, "/proportions")
    == dig.proportions.sorted_by(each => (each.kind[..], each.to[..])).map(each => ShownProportion {
      kind: each.kind,
      to: each.to,
      min: F64(each.low) / 10,
      max: F64(each.high) / 10,
    })

  expect read_list<ShownBone>(lead, "/bones?limit=8") == dig.records.keys().sorted().map(label => {
    ShownBone { record: format.Flat(dig.records[label]), skeleton: dig.holder(label) }
  })

  expect lead.get("/chaining").json_at("is_on") == "{dig.is_chaining}"

  ids = dig.skeletons.keys().sorted()
  expect read_list<ShownName>(lead, "/skeletons?limit=2")
    == ids.map(id => ShownName { id, name: "S{id}" })
  for id in ids {
    expect not dig.is_chaining
      or model.could_be_completed(dig.proportions, dig.kinds.values(), dig.parts(id))
    compare_skeleton(lead, dig, id)
    compare_searches(lead, dig, id, if id % 2 == 0 { dig.kinds.keys().get(id % 3) } else { none })
  }

  compare_minimum(lead, dig)
}

fn compare_skeleton(lead: TestClient, dig: Dig, id: Int) {
  shown = json.decode<ShownSkeleton>(lead.get("/skeletons/{id}").body)
  expect shown.elements.map(each => copy each.pieces)
    == dig.skeletons[id].map(labels => labels.map(label => copy dig.records[label]))

  gaps = dig.kinds.values().sorted_by(kind => kind.name[..]).map(kind => {
    sides: List<Side> = if kind.is_paired { [:left, :right] } else { [:midline] }
    (min_length_mm, max_length_mm) = dig.lengths(id, kind)
    ShownGap {
      kind: kind.name,
      missing: dig.room(id, kind, :unknown),
      sides: sides.filter(side => dig.room(id, kind, side) > 0),
      min_length_mm,
      max_length_mm,
    }
  })

  expect shown.gaps == gaps.filter(gap => gap.missing > 0)
}

fn compare_searches(lead: TestClient, dig: Dig, id: Int, kind: Text?) {
  query = if kind is some(name) { "limit=2&type={name}" } else { "limit=4" }
  loose = dig.records.keys().sorted().filter(label => {
    dig.holder(label) is none and (kind is none or kind == dig.records[label].kind)
  })

  expect read_list<ShownCandidate>(lead, "/skeletons/{id}/candidates?{query}")
    == loose.filter(label => dig.fits(id, label).has(true)).map(label => {
      (fits, parts) = (dig.fits(id, label), dig.skeletons[id])
      var could_join = List<Text>()
      for at, labels in parts {
        if fits[at] { could_join.push(labels[0]) }
      }

      ShownCandidate { bone: dig.records[label], has_empty_place: fits[parts.size], could_join }
    })

  excluded = read_list<ShownExclusion>(lead, "/skeletons/{id}/exclusions?{query}")
  expect excluded.map(each => copy each.bone)
    == loose
      .filter(label => not dig.fits(id, label).has(true))
      .map(label => copy dig.records[label])
  for each in excluded {
    expect not each.reasons.is_empty()
    expect each.reasons.any(reason => reason.code == "no_room")
      == not dig.has_room(id, each.bone.label)
    expect each.reasons.all(reason => reason.code != "not_one_bone")
    expect cited_clashes(each.reasons) == dig.clashes(id, dig.bone(each.bone.label))
    expect_true_reasons(dig, each.bone.label, each.reasons)
  }
}

fn expect_true_reasons(dig: Dig, label: Str, reasons: [ShownReason]) {
  for reason in reasons {
    cited = reason.bones.map(other => dig.bone(other))
    said = Said { code: reason.code, message: reason.message, cited, through: reason.through }
    wording.expect_true_reason(dig.proportions, dig.bone(label), said)
  }
}

fn cited_clashes(reasons: [ShownReason]) -> Set<(Text, Text)> {
  clashes = reasons.filter(reason => reason.code != "no_room" and reason.code != "not_one_bone")
  Set.of(clashes.flat_map(reason => reason.bones.map(label => (copy reason.code, copy label))))
}

// The census has its own proofs and tests. This shows that the route gives it every bone, and
// sends what it returns.
fn compare_minimum(lead: TestClient, dig: Dig) {
  bones = dig.records.keys().map(label => dig.bone(label))
  evidence = census.evidence(bones.sorted_by(bone => (bone.layer, bone.label[..])))
  shown = lead.get("/minimum")
  for group in json.decode<List<Group>>(shown.json_at("evidence")) {
    wording.expect_true_group(group, bones)
  }

  expect json.decode<ShownMinimum>(shown.body) == ShownMinimum {
    animals: census.minimum(evidence),
    evidence: evidence.map(repeat => {
      ShownCitation { animals: repeat.animals(), bones: repeat.bones.map(bone => copy bone.label) }
    }),
  }
}
