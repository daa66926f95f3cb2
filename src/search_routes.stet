// The routes that sort the loose bones into a skeleton's candidates and its exclusions.
import json { Json }
import server/db { Page }
import server/http
import server/verbs { Verbs }
import ./access { Member }
import ./assembly { StoredSkeleton }
import ./bones { Bone, Label, TypeName }
import ./gate
import ./quarry
import ./reasons { Reason }
import ./sieve { Sieve }
import ./skeleton { Skeleton }
import ./verdicts
import ./views { BoneRecord }

pub fn add_routes(edit router: access.Router) {
  router.read("GET /skeletons/:id/candidates", list_candidates)
  router.stream("GET /skeletons/:id/exclusions", list_exclusions)
}

pub const terms = gate.Terms {
  query_names: [
    ("GET /skeletons/:id/candidates", gate.names_of<Search>),
    ("GET /skeletons/:id/exclusions", gate.names_of<Search>),
  ],
}

type PageSize = Int where 1 <= it <= 100

// A page's `next` is its last label.
data Search { kind: TypeName? = none, after: Label? = none, limit: PageSize = 100 }
Search is http.Query { kind as "type" }

// It can take an empty place, or be another piece of any of the fragments in `could_join`.
data Candidate is Json { bone: BoneRecord, has_empty_place: Bool, could_join: List<Label> }

fn list_candidates(_: Member, request: http.Request, id: Int, search: Search) -> Page<Candidate> {
  sift(request, id, search, :candidates, (built, page) => {
    Page { items: page.items.map(bone => candidate(built, bone)), next: page.next }
  })
}

fn candidate(built: Skeleton, bone: Bone) -> Candidate {
  claim result.has_empty_place == built.has_place(bone, :empty)
  claim every label: Label {
    result.could_join.has(label) == any at in 0..built.elements.size {
      built.has_place(bone, :joining(at)) and built.elements[at].pieces[0].label == label
    }
  }

  places = verdicts.places(built, bone)
  could_join = places.filter_map(place => match place {
    :empty => none
    :joining(at) => some(copy built.elements[at].pieces[0].label)
  })

  Candidate { bone: BoneRecord.of(bone), has_empty_place: places.has(:empty), could_join }
}

data Exclusion is Json { bone: BoneRecord, reasons: List<Reason> }

// Each reason spells out its chain, so a page can run to gigabytes. It's sent a bone at a time.
fn list_exclusions(
  _: Member,
  edit out: http.Stream,
  request: http.Request,
  id: Int,
  search: Search,
) {
  (built, page) = sift(request, id, search, :exclusions, (held, found) => (copy held, copy found))
  out.send_with(http.json(200, ""), to => {
    to.add(`{"items":[`)
    for at, bone in page.items {
      if at > 0 { to.add(",") }
      to.add(json.encode(exclusion(built, bone)))
    }

    to.add(if page.next is some(label) { "],\"next\":{json.quote(label)}}" } else { "]}" })
  })
}

fn exclusion(built: Skeleton, bone: Bone) -> Exclusion {
  claim verdicts.is_candidate(built, bone) or not result.reasons.is_empty()

  Exclusion {
    bone: BoneRecord.of(bone),
    reasons: reasons.explain(built.proportions, bone, verdicts.exclusions(built, bone)),
  }
}

type Pile = candidates | exclusions

// Finds a page of the loose bones in one pile, and returns what `finish` makes of it and the
// skeleton. Other requests go on meanwhile.
fn sift<R: Copy + Owned>(
  request: http.Request,
  id: Int,
  search: Search,
  pile: Pile,
  finish: pure fn(Skeleton, Page<Bone>) -> R,
) -> R {
  (stored, loose) = load(id, search)
  request.compute(() => {
    sieve = Sieve(stored.build(), loose)
    page =
      first_page(loose, search.limit, bone => sieve.is_candidate(bone) == (pile is :candidates))
    finish(sieve.skeleton, page)
  })
}

// Returns the skeleton, and the loose bones that are left to search, as they were at one moment.
fn load(id: Int, search: Search) -> (StoredSkeleton, List<Bone>) {
  db.snapshot(tx => {
    _ = quarry.require_skeleton(edit tx, id)
    var rows = quarry.all_bones().where("skeleton_id is null")
    if search.kind is some(name) {
      rows = rows.where("id = {quarry.named_type(edit tx, name).id}")
    }

    if search.after is some(label) { rows = rows.where("label > {label}") }
    (assembly.read_skeleton(edit tx, id), tx.all<Bone>("select * from {rows} order by label"))
  })
}

fn first_page(bones: [Bone], limit: PageSize, is_wanted: fn(Bone) -> Bool) -> Page<Bone> {
  claim result.items == bones.filter(is_wanted).first_items(limit)
  claim if bones.count(is_wanted) > limit {
    result.next is some(label) and label == result.items[limit - 1].label
  } else {
    result.next is none
  }

  var items = List<Bone>()
  for bone in bones {
    if not is_wanted(bone) { continue }
    if items.size == limit { return Page { next: copy items[limit - 1].label, items } }
    items.push(bone)
  }

  Page { items, next: none }
}
