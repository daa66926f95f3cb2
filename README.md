# Which Bones Belong Together

A dig's HTTP service, on Postgres. It finds which fossil bones could come from the same animal, and how many animals the quarry must contain at least.

## Running it
Build it with `stet release`, which writes the program to out/. It needs Postgres 14 or later, and makes its own tables. When you upgrade from a build that has no chaining, stop that one first. It won't start again, since it would assign bones that a chain rules out.

| Setting | |
|-|-|
| `DATABASE_URL` | A Postgres URL |
| `ADMIN_TOKEN` | The bearer token of the first lead, who is account 1. It needs 16 bytes or more |
| `HOST`, `PORT` | Where it listens, which is 127.0.0.1:8080 unless you say |
| `HOSTS` | The names that it's called by, if it has any |

With the server running on an empty database, and `ADMIN_TOKEN` set in your shell:

```sh
call() { curl -s -X "$1" "127.0.0.1:8080$2" -H "Authorization: Bearer $ADMIN_TOKEN" ${3:+--json} ${3:+"$3"}; echo; }

# An animal has one femur and one humerus on each side. A humerus is 0.7 to 0.9 of a femur.
call PUT /bone-types/femur '{"is_paired":true,"count":1}'
call PUT /bone-types/humerus '{"is_paired":true,"count":1}'
call PUT /proportions/humerus/femur '{"min":0.7,"max":0.9}'

call POST /bones '{"label":"PQ-1","type":"femur","side":"left","length_mm":1900,"is_broken":false,"maturity":"adult","layer":3}'
call POST /bones '{"label":"PQ-2","type":"humerus","side":"left","length_mm":1100,"is_broken":false,"maturity":"adult","layer":3}'
call POST /bones '{"label":"PQ-3","type":"humerus","side":"left","length_mm":800,"is_broken":true,"maturity":"unknown","layer":3}'

call POST /skeletons '{"name":"The big one"}'
call POST /skeletons/1/bones '{"label":"PQ-1"}'
call GET /skeletons/1/candidates   # PQ-3, which may have been long enough before it broke
call GET /skeletons/1/exclusions   # PQ-2, which is too short for PQ-1
call GET /minimum                  # 2 animals, since PQ-2 and PQ-3 are both left humeri

# An ulna is 0.6 to 0.7 of a humerus, and the skeleton has no humerus.
call PUT /bone-types/ulna '{"is_paired":true,"count":1}'
call PUT /proportions/ulna/humerus '{"min":0.6,"max":0.7}'
call POST /bones '{"label":"PQ-4","type":"ulna","side":"left","length_mm":500,"is_broken":false,"maturity":"adult","layer":3}'
call GET /skeletons/1/candidates   # PQ-3 and PQ-4, since no proportion ties an ulna to a femur

call PUT /chaining '{"is_on":true}'
call GET /skeletons/1/exclusions   # Now PQ-4 is too short for PQ-1 as well, through the humerus
call GET /skeletons/1              # The gap for an ulna is 798 to 1197 mm
```

## Routes
Each takes a bearer token, apart from `GET /healthz`. The whole team shares the quarry, and only a lead may use the routes marked ★.

| Route | What it does |
|-|-|
| `GET /accounts` ★ | Lists every account by `id`, with its `name`, `role`, `is_closed` and `has_token`. `added_by` is the id of the lead who added it, and `token_by` that of the lead who issued its working token. Either is left out if there's none, or it's from before they were recorded |
| `POST /accounts` ★ | Adds `{name, role}`, where the role is `excavator` or `lead` |
| `PATCH /accounts/:id` ★ | Sets its `{role}`, and it keeps its token. A closed account gets a 409, `account_closed`, and account 1 gets `first_lead` |
| `DELETE /accounts/:id` ★ | Closes the account for good, and ends its token. It stays in the list, and nothing else changes. Account 1 gets a 409, `first_lead` |
| `POST /accounts/:id/token` ★ | Returns a new token for the account, and ends its last one. A closed account gets a 409, `account_closed`. Account 1 gets a 409, since its token is changed by setting `ADMIN_TOKEN` |
| `GET /bone-types`, `PUT` ★ or `DELETE` ★ `/bone-types/:name` | `{is_paired, count}` says that one animal has `count` of these, on each side if they're paired. Deleting a type that has bones gets a 409, `type_in_use`. Deleting any other that's in a proportion gets `has_proportions` |
| `GET /proportions`, `PUT` ★ or `DELETE` ★ `/proportions/:type/:to` | `{min, max}` bounds the length of a `type` over that of a `to`, to three places. `femur/femur` says how alike the two femora are |
| `GET` or `PUT` ★ `/chaining` | `{is_on}` says whether bones also have to meet every chain of proportions between their types, through any others. It covers the whole quarry, and starts off |
| `POST /bones` | Records a bone, as above. Its side is `left`, `right` or `unknown`, or `midline` if its type is unpaired. Its maturity is `juvenile`, `subadult`, `adult` or `unknown` |
| `GET /bones`, `GET /bones/:label` | Shows bones, each with its `skeleton` unless it's loose. The list takes `type` and `layer` |
| `PATCH` or `DELETE` ★ `/bones/:label` | Corrects some of a bone's fields, or deletes it |
| `POST` or `GET /skeletons` | Proposes an empty skeleton, `{name}`, or lists them |
| `GET` or `DELETE /skeletons/:id` | Shows its bones and its gaps, or deletes it and makes its bones loose. A whole bone for a gap has to be from `min_length_mm` to `max_length_mm`, and a fragment no longer than that. Either is left out if it rules out no length, and is 20001 or 0 if it rules out all |
| `POST /skeletons/:id/bones` | Assigns `{label}`. Add `joins`, the label of a fragment that's there, if this is another piece of that bone |
| `DELETE /skeletons/:id/bones/:label` | Makes a bone loose again |
| `POST /skeletons/:id/merge` | Moves the bones of the skeleton whose id is `{from}` into this one, joined as they were, and deletes that one. If they couldn't be one animal it gets a 409, `does_not_fit`, and if they have over 1,000 pieces, `full`. Then nothing changes |
| `GET /skeletons/:id/candidates` | The loose bones that fit. Each says whether it `has_empty_place`, and which fragments it `could_join`. Takes `type` |
| `GET /skeletons/:id/exclusions` | The other loose bones, each with all of its `reasons`. Takes `type` |
| `GET /minimum` | A lower bound on the number of `animals`, and the `evidence`: groups of repeated bones, whose own numbers add up to it |

A reason has a `message`, the `bones` that stand in the way, and a `code`: `no_room`, `other_layer`, `other_maturity`, `too_long`, `too_short`, or for a join `not_one_bone`. A write that would break a skeleton gets a 409 with the code `does_not_fit`, the `skeleton`, a `bone` and its `reasons`. That's the bone that was being assigned or corrected. For a merge, it's the first moved bone that wouldn't fit, and its `no_room` may also cite those moved before it. For a count, a proportion or turning chaining on, it's the first that wouldn't fit, in the first skeleton that has one.

If it takes a chain to rule out a reason's bones, it also has `through`: the types in between, in order from the refused bone's end. Turning chaining on, or setting a proportion while it's on, gets a 409 with the code `contradictory_proportions` if no lengths could meet all of the proportions. Its `types` are one loop that can't be met.

Lists of accounts, bones, skeletons, candidates and exclusions come in pages. They take `limit`, and if a reply has `next`, pass that as `after`. A name in a query that the route doesn't take gets a 400, with the code `unknown_name` and that name as its `field`, as one in a body does. Only `/healthz` ignores its query. A write that's sent again with the same `Idempotency-Key` header isn't done twice. A request for a token is the exception, and always gets a new one.

## Speed
With chaining on, 200 types, 50,000 bones and 50 skeletons of 100, a request takes up to about 0.3 s. With every quota full, showing, searching or merging skeletons may take 10 s, and turning chaining on or setting a proportion 15 s. Those three writes hold up other requests, and can take over a minute if others keep writing. A request may take ten minutes before it's given up on.

A reason spells out its chain, so with chains of hundreds of types, a page of exclusions can be over 2 GB. Pass a smaller `limit` then.

## What's proved, and what's tested
### Proved
These hold of the functions that apply the rules, for all bones and proportions. The next section says what that leaves out.

Skeletons:
- A skeleton never holds more of a bone than one animal has, in all or on one side. Only fragments that could be one bone share a place.
- Every two bones in a skeleton are compatible: they're from one layer, their maturities aren't known to differ, and their lengths meet any proportion between their two types. With chaining on, they also meet the chain that was found between those types.
- A skeleton takes any new bone that would keep those rules. The bone goes in the place that was asked for, and nothing else changes. A refusal changes nothing.
- A broken bone is never too short. Two compatible bones would still be compatible if one of them broke.

Gaps, candidates and exclusions:
- The least and greatest lengths worked out for a gap are exact. A bone is too long for the skeleton just when it's above the greatest, and too short just when it's whole and below the least.
- A bone is a candidate exactly when it could go somewhere in the skeleton and keep the rules above. `has_empty_place` and `could_join` give just those places, and fragments that are already joined go by one of their labels. Any other bone gets at least one reason.
- Every bone that clashes with an excluded one, by layer, maturity or length, is found, and no other is blamed for it. A reason about length cites bones of one type.
- An excluded bone is found to have no room exactly when there's no empty place for it and no fragment that it could join. At least one of the skeleton's bones is then cited, and only ones of its type.
- A page of candidates holds the first ones among the bones that were read, up to its limit, and has a `next` exactly when there are more. So does a page of exclusions.

The minimum:
- It's never too high, under the rules above. However the bones are shared out among skeletons, and whichever fragments are joined, it takes at least that many. Those rules give an animal one layer, so a carcass that's recorded in two counts twice.
- Its evidence is groups of recorded bones. A group has one or more bones of one type and layer, and no two of them could be one bone. No animal could have bones in two groups.
- No other choice of such groups adds up to more animals.
- It's enough animals for a layer's whole bones of any one type, on each side and in all. It's never 0 if there's a bone.

### Where the proofs stop
- What goes into those functions is only tested: the SQL, which rows a route picks, building a skeleton from them, and finding the place that `joins` names. So is finding the chains, and looking up their limits.
- What's done with their answers is only tested: saving them, and making the gaps, reasons and evidence in a reply. That includes whether every reason that was found is sent, with the right `code` and `message`.
- They leave out the quotas. A skeleton that has 1,000 pieces still lists candidates, but assigning one gets a 409, `full`.
- They cover the calls that return, and don't show that a call can't panic or run out of time.
- What's proved of the minimum supposes that no two bones have one label. The database sees to that.
- The minimum isn't proved to be enough animals for all of the bones. It may not be, where sides or maturities are unknown, or where proportions keep bones apart.

### Checked at run time
- At each commit, the database refuses a write that would leave a skeleton with too many of a bone, joined pieces that couldn't be one bone, two layers, two known maturities, or lengths that break a direct proportion. It doesn't follow chains, which only the routes check. It also refuses a side that doesn't suit a bone's type. That holds whichever route writes, but the SQL of those rules is only tested.
- The database keeps labels unique, and a bone in one skeleton. It refuses to delete a type that's in a proportion.
- The database refuses to give a closed account a token or to open it again, and to close or demote account 1.
- Each write reads its caller's account again in its own transaction, and is refused if that has been closed, has another token or no longer has the role. It locks that account as it commits, and starts again if the account has changed since. So closing an account doesn't wait for a write that's still being worked out, and that write isn't saved.
- A stored skeleton is built again by the proved functions when it's shown, searched, added to or merged into, and when one of its bones is corrected. For a new, moved or corrected bone, that uses just the chains to its type. When a count or a proportion is set, it's done for its bones of those types. When chaining is turned on, or a proportion is set while it's on, it's done for every bone of every skeleton.

### Only tested
- That the routes read, save and reply as they should, and accept what's valid. Drawn sequences of writes go to the server and to a plain model, and the replies, bones, gaps, candidates and exclusions have to agree, page by page. For the minimum, that test only shows that the route gives the proved function's answer for all of the bones.
- That the chain found between two types is the tightest, that its arithmetic is exact, and that a contradiction is found just when there's a loop that can't be met, and names one. They're compared with trying every chain.
- That while chaining is on, a bone's length fits exactly when the skeleton could still be completed. It's compared with a model that looks for the missing lengths, and follows no chains.
- That the minimum is enough animals when every side and maturity is known, and proportions are left aside. It's compared with a brute-force search.
- That a reason's message and `through`, and a group's message and fields, are true of every bone that they cite. They're compared with a plain model, for generated bones and for the replies to the drawn writes.
- The codes of reasons, which bone a refusal is about, and just which bones a `no_room` or a `not_one_bone` cites.
- Who may use each route, that only an account's newest token works, that a retry isn't done twice, and that simultaneous requests can't break a skeleton.
- That no write is saved once its token is replaced, or its account closed or demoted, and that it gets the 401 or 403. Each route that writes is tried with its body held back, and stalled in its transaction. slow/long_chains.py also does it with writes that take seconds.
- That no route ignores a name in its query. Each is sent every name that any route takes, and some that none does.
- That a proportion only goes by a write that names it. The list is compared before and after each drawn write.
- That a merge happens whole or not at all, loses no bone, and keeps just the joins that there were. It's compared with the plain model, raced against assignments and another merge, and tried with crashes and a failing database.
- That the list has everyone who can sign in, with their real role, who added them and who issued their token. Drawn changes to accounts go to the server and to a plain model, and every token is tried after each. Closing an account while it's being issued a token is tested too.
- That a search through 49,000 loose bones takes under 10 s. test/searches.py times it with chaining off, for whole and broken bones of known and unknown sides, and skeletons of up to 1,000 pieces.
- The quotas. test/full_quarry.py, which needs Python and psql, runs the built server with every quota full, and times its writes with skeletons of six shapes. It loads its sample rows with the database's rules turned off. It also times each request with chaining on and 200 types. slow/long_chains.py fills every quota with chaining on. It takes minutes, so run it by hand, after `stet build`: `DATA=$(mktemp -d) PROGRAM=tmp/main PORT=8099 URL=http://127.0.0.1:8099 kit/bin/with-database slow/long_chains.py`.
