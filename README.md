# Which Bones Belong Together

A fossil quarry holds the jumbled bones of several animals. This HTTP service helps a dig to work out which bones could come from the same animal, and how many animals there must have been at least. It keeps its data in Postgres.

## How it works
The team has two roles. An **excavator** records bones, each with its type, side, length, maturity and rock layer, and puts them together. A **lead** may do that too, and also manages the accounts and says what one animal is made of: how many bones of each type it has, and the **proportions** between their lengths.

- A **skeleton** is a proposal that some bones come from one animal. A bone that's in no skeleton is **loose**.
- A **gap** is a type of bone that a skeleton still has room for, with the sides and lengths that would fit.
- A **fragment** is a broken bone, so its length is only a lower bound. You can **join** it to another in a skeleton, to say that they're pieces of one bone. They then share one place, and make up one **element** of the skeleton.
- A skeleton's **candidates** are the loose bones that would fit it. The other loose bones are its **exclusions**, and each comes with its reasons.
- The **minimum** is the number of animals that repeated bones prove. Two whole left femora take two animals.
- Proportions form **chains**. If the ulna is tied to the humerus, and the humerus to the femur, then a femur limits an ulna's length even where the humerus is missing. Chains only count once a lead turns **chaining** on.

[NOTES.md](NOTES.md) has the detailed rules, and the quotas on how much a quarry may hold.

## An example
You need `stet`, curl 7.82 or later, and Postgres 14 or later installed. Run these commands in one shell, from the top of the project, with `DATABASE_URL` unset. First build the server, and start it on a new, temporary database:

```sh
stet build
export ADMIN_TOKEN=a-secret-for-this-example
DATA=$(mktemp -d) kit/bin/with-database tmp/main > server.log 2>&1 &
curl -sf --retry 30 --retry-delay 1 --retry-connrefused -o /dev/null 127.0.0.1:8080/healthz
```

Then describe the animal, record three bones, and ask which belong together:

```sh
call() { curl -s -X "$1" "127.0.0.1:8080$2" -H "Authorization: Bearer $ADMIN_TOKEN" ${3:+--json} ${3:+"$3"}; echo; }

# An animal has one femur and one humerus on each side. A humerus is 0.7 to 0.9 of a femur.
call PUT /bone-types/femur '{"is_paired":true,"count":1}'
call PUT /bone-types/humerus '{"is_paired":true,"count":1}'
call PUT /proportions/humerus/femur '{"min":0.7,"max":0.9}'

call POST /bones '{"label":"PQ-1","type":"femur","side":"left","length_mm":1900,"is_broken":false,"maturity":"adult","layer":3}'
call POST /bones '{"label":"PQ-2","type":"humerus","side":"left","length_mm":1100,"is_broken":false,"maturity":"adult","layer":3}'
call POST /bones '{"label":"PQ-3","type":"humerus","side":"left","length_mm":800,"is_broken":true,"maturity":"unknown","layer":3}'

call POST /skeletons '{"name":"The big one"}'
call POST /skeletons/1/bones '{"label":"PQ-1"}'
call GET /skeletons/1/candidates   # PQ-3, which may have been long enough before it broke
call GET /skeletons/1/exclusions   # PQ-2, which is too short for PQ-1
call GET /minimum
```

The last reply says that there were at least two animals, since PQ-2 and PQ-3 are both left humeri:

```json
{"animals":2,"evidence":[{"animals":2,"layer":3,"type":"humerus","side":"left","per_animal":1,"bones":["PQ-2","PQ-3"],"message":"Layer 3 has 2 of left humerus, and one animal has 1, so that takes 2 animals."}]}
```

Go on to see what chaining does, and then stop the server:

```sh
# An ulna is 0.6 to 0.7 of a humerus, and the skeleton has no humerus.
call PUT /bone-types/ulna '{"is_paired":true,"count":1}'
call PUT /proportions/ulna/humerus '{"min":0.6,"max":0.7}'
call POST /bones '{"label":"PQ-4","type":"ulna","side":"left","length_mm":500,"is_broken":false,"maturity":"adult","layer":3}'
call GET /skeletons/1/candidates   # PQ-3 and PQ-4, since no proportion ties an ulna to a femur

call PUT /chaining '{"is_on":true}'
call GET /skeletons/1/exclusions   # Now PQ-4 is too short for PQ-1 as well, through the humerus
call GET /skeletons/1              # The gap for an ulna is 798 to 1197 mm

kill $!
```

## Running it for a dig
`stet release` writes the program to out/. Start it as `DATABASE_URL=… ADMIN_TOKEN=… out/main`. It makes its own tables, and any number of copies can share one database.

| Setting | What it is |
|-|-|
| `DATABASE_URL` | The URL of a Postgres database |
| `ADMIN_TOKEN` | The bearer token of the first lead, who is account 1. It needs 16 bytes or more |
| `HOST`, `PORT` | Where it listens, which is 127.0.0.1:8080 unless you say |
| `HOSTS` | The names that it's called by, if it has any |

To let someone else in, a lead adds their account with `POST /accounts`, and gets its token from `POST /accounts/:id/token`.

When you upgrade, stop every older copy first. Nothing enforces that, and an older copy goes on by its older rules. One from before chaining can save a bone or a proportion that a chain rules out. Showing or searching a skeleton can then get a 409 or a 500, until that bone is made loose or that proportion is deleted. Once it's stopped, such a build won't start again on the upgraded database.

## Routes
Every route but `GET /healthz` takes a bearer token. The whole team shares the quarry, and only a lead may use the routes marked ★.

| Route | What it does |
|-|-|
| `GET /accounts` ★ | Lists every account by `id`, with its `name`, `role`, `is_closed` and `has_token`. `added_by` is the id of the lead who added it, and `token_by` that of the lead who issued its working token. Either is left out if there's none, or it's from before they were recorded |
| `POST /accounts` ★ | Adds `{name, role}`, where the role is `excavator` or `lead` |
| `PATCH /accounts/:id` ★ | Sets its `{role}`, and it keeps its token. A closed account gets a 409, `account_closed`, and account 1 gets `first_lead` |
| `DELETE /accounts/:id` ★ | Closes the account for good, and ends its token. It stays in the list, and nothing else changes. Account 1 gets a 409, `first_lead` |
| `POST /accounts/:id/token` ★ | Returns a new token for the account, and ends its last one. A closed account gets a 409, `account_closed`. Account 1 gets a 409, since its token is changed by setting `ADMIN_TOKEN` |
| `GET /bone-types`, `PUT` ★ or `DELETE` ★ `/bone-types/:name` | `{is_paired, count}` says that one animal has `count` of these, on each side if they're paired. Deleting a type that has bones gets a 409, `type_in_use`. Deleting any other that's in a proportion gets `has_proportions` |
| `GET /proportions`, `PUT` ★ or `DELETE` ★ `/proportions/:type/:to` | `{min, max}` bounds the length of a `type` over that of a `to`, to three places. `femur/femur` says how alike the two femora are |
| `GET` or `PUT` ★ `/chaining` | `{is_on}` says whether bones also have to meet every chain of proportions between their types, through any others. It covers the whole quarry, and starts off |
| `POST /bones` | Records a bone, with the fields in the example. Its side is `left`, `right` or `unknown`, or `midline` if its type is unpaired. Its maturity is `juvenile`, `subadult`, `adult` or `unknown` |
| `GET /bones`, `GET /bones/:label` | Shows bones, each with its `skeleton` unless it's loose. The list takes `type` and `layer` |
| `PATCH` or `DELETE` ★ `/bones/:label` | Corrects some of a bone's fields, or deletes it |
| `POST` or `GET /skeletons` | Proposes an empty skeleton, `{name}`, or lists them |
| `GET` or `DELETE /skeletons/:id` | Shows its bones and its gaps, or deletes it and makes its bones loose. A whole bone for a gap has to be from `min_length_mm` to `max_length_mm`, and a fragment no longer than that. Either is left out if it rules out no length, and is 20001 or 0 if it rules out all |
| `POST /skeletons/:id/bones` | Assigns `{label}`. Add `joins`, the label of a fragment that's there, if this is another piece of that bone |
| `DELETE /skeletons/:id/bones/:label` | Makes a bone loose again |
| `POST /skeletons/:id/merge` | Moves the bones of the skeleton whose id is `{from}` into this one, joined as they were, and deletes that one. If they couldn't be one animal it gets a 409, `does_not_fit`, and if they have over 1,000 pieces, `full`. Then nothing changes |
| `GET /skeletons/:id/candidates` | The loose bones that fit. Each says whether it `has_empty_place`, and which fragments it `could_join`. Takes `type` |
| `GET /skeletons/:id/exclusions` | The other loose bones, each with all of its `reasons`. Takes `type` |
| `GET /minimum` | A lower bound on the number of `animals`, and the `evidence`: groups of repeated bones, whose own numbers add up to it |

### Reasons and refusals
A reason has a `message`, the `bones` that stand in the way, and a `code`: `no_room`, `other_layer`, `other_maturity`, `too_long`, `too_short`, or for a join `not_one_bone`. If it takes a chain to rule out those bones, it also has `through`, which lists the types in between, in order from the refused bone's end.

A write that would break a skeleton gets a 409 with the code `does_not_fit`, the `skeleton`, a `bone` and its `reasons`.
- For an assignment or a correction, that's the bone that was being assigned or corrected.
- For a merge, it's the first moved bone that wouldn't fit, and its `no_room` may also cite those moved before it.
- For a count, a proportion or turning chaining on, it's the first bone that wouldn't fit, in the first skeleton that has one.

Turning chaining on, or setting a proportion while it's on, gets a 409 with the code `contradictory_proportions` if no lengths could meet all of the proportions. Its `types` are one loop that can't be met.

A name in a query or a body that the route doesn't take gets a 400, with the code `unknown_name` and that name as its `field`. Only `/healthz` ignores its query.

### Pages and repeats
Lists of accounts, bones, skeletons, candidates and exclusions come in pages. A page's `limit` is at most 200, or 100 for candidates and exclusions, and is that if you leave it out. If a reply has `next`, pass it as `after` to get the next page.

A write that's sent again with the same `Idempotency-Key` header isn't done twice, and another request under that key gets a 409, `key_reused`. A key lasts a day, so a later repeat is done again, and could overwrite a newer correction. A request for a token ignores the key, and always gets a new token.

## Speed
These times were measured, and aren't upper bounds. The server gives up on a request after ten minutes.

With chaining on, 200 types, 50,000 bones and 50 skeletons of 100, the slowest requests take about 0.3 s. With every quota full, showing, searching or merging skeletons can take 10 s, and turning chaining on or setting a proportion 15 s. Some proportions have taken longer:
- With the last shape in slow/long_chains.py, a search took 15 s, and turning chaining on 23 s.
- With another shape, showing a skeleton took 31 s, and turning chaining on 37 s. That had 500 types, each 0.997 to 1.003 of the one before, and a skeleton with a fragment of each. Its other 4,500 proportions tied random types that were d apart, for d up to 100, by 1/1.006^d to 1.006^d.

Merging, turning chaining on and setting a proportion hold up other requests, and can take over a minute if others keep writing. With hundreds of types and chaining on, a slow merge makes `/healthz` give 503, so a monitor could take the server for dead. Nothing limits one caller's slow writes. With sixteen such merges at once, closing their sender's account got a 503 after 38 s.

A reason spells out its chain, so with chains of hundreds of types, a page of exclusions can be over 2 GB. Pass a smaller `limit` then.

## What's proved, and what's tested
The core rules about bones are proved. Finding chains is only tested, and so is the service around the rules, which signs people in, reads and saves rows and sends replies.

### Proved
These hold of the functions that apply the rules, for all bones and proportions.

**Skeletons**
- A skeleton never holds more of a bone than one animal has, in all or on one side. Only fragments that could be one bone share a place.
- Every two bones in a skeleton are compatible: they're from one layer, their maturities aren't known to differ, and their lengths meet any proportion between their two types. With chaining on, they also meet the chain that was found between those types.
- A skeleton takes any new bone that would keep those rules. The bone goes in the place that was asked for, and nothing else changes. A refusal changes nothing.
- A broken bone is never too short. Two compatible bones would still be compatible if one of them broke.

**Gaps, candidates and exclusions**
- The lengths worked out for a gap are exact. A bone is too long just when it's above the greatest, and too short just when it's whole and below the least.
- A bone is a candidate exactly when it could go somewhere in the skeleton and keep the rules above. `has_empty_place` and `could_join` give just those places, with one label for fragments that are already joined. Any other bone gets at least one reason.
- Every bone that clashes with an excluded one, by layer, maturity or length, is found, and no other is blamed for it. A reason about length cites bones of one type.
- An excluded bone is found to have no room exactly when there's no empty place for it and no fragment that it could join. At least one of the skeleton's bones is then cited, and only ones of its type.
- A page of candidates or exclusions holds the first ones among the bones that were read, up to its limit, and has a `next` exactly when there are more.

**The minimum**
- It's never too high. However the bones are shared out among skeletons, and whichever fragments are joined, it takes at least that many. That goes by the rules above, so a carcass that's recorded in two layers counts twice.
- Its evidence is groups of recorded bones. A group has one or more bones of one type and layer, and no two of them could be one bone. No animal could have bones in two groups, and no other choice of such groups adds up to more animals.
- It's enough animals for a layer's whole bones of any one type, on each side and in all. It's never 0 if there's a bone.

### Where the proofs stop
- They don't cover what goes into those functions: the SQL, which rows a route picks, building a skeleton from them, finding the place that `joins` names, and finding the chains and their limits.
- They don't cover what's done with the answers: saving them, and making a reply's gaps, reasons and evidence, with the right codes and messages.
- They leave out the quotas. A skeleton that has 1,000 pieces still lists candidates, but assigning one gets a 409, `full`.
- They don't show that a call can't panic or run out of time.
- They don't show that the minimum is enough animals for all of the bones. It may not be, where sides or maturities are unknown, or where proportions keep bones apart.
- Those about the minimum suppose that no two bones have one label, which the database sees to.

### Checked as the server runs
These checks are themselves only tested.
- The database refuses a write that would leave a skeleton with too many of a bone, joined pieces that couldn't be one bone, two layers, two known maturities, or lengths that break a direct proportion. It doesn't follow chains, which only the routes check.
- The database keeps labels unique, a bone in one skeleton, and a bone's side suited to its type. It refuses to delete a type that's in a proportion, to open a closed account or give it a token, and to close or demote account 1.
- Each write reads its caller's account again in its own transaction, and locks it as it commits. So closing an account doesn't wait for a write that's still being worked out, and that write isn't saved.
- The proved functions build a stored skeleton again when it's shown, searched, added to or merged into. After a change to a bone, a count, a proportion or chaining that could break it, they check the bones concerned.

### Only tested
| What's tested | How |
|-|-|
| The routes read, save and reply as they should, and a proportion only goes by a write that names it. | Random writes go to the server and to a plain model, which have to agree. For the minimum, that only shows that the route sends the proved function's answer. |
| The chain that's found is the tightest, its arithmetic is exact, and a contradiction is found just when there is one. | They're compared with trying every chain. |
| With chaining on, a length fits exactly when the skeleton could still be completed. | It's compared with a model that looks for the missing lengths. |
| The minimum is enough animals when every side and maturity is known, and proportions are left aside. | It's compared with a brute-force search. |
| Reasons, refusals and evidence have the right codes and bones, and their messages are true of every bone that they cite. | They're compared with examples, and with a plain model. |
| A merge happens whole or not at all, loses no bone, and keeps just the joins that there were. | It's compared with the model, raced against other writes, and tried with crashes and a failing database. |
| A retry isn't done twice, and simultaneous requests can't break a skeleton. | Replies are lost, and requests are raced. |
| Each route lets in the right people, only an account's newest token works, and the list of accounts is true. | Every route is tried by a stranger and an excavator. Random changes to accounts are compared with a plain model. |
| No write is saved once its caller has lost the access for it. | Every write is held up, before and inside its transaction, while that access is taken away. |
| No route but `/healthz` ignores a name in its query. | Each is sent every name that any route takes, and some that none does. |
| The quotas hold, and a full quarry is quick enough. | test/full_quarry.py fills and times the built server. It loads its rows with the database's rules turned off. |
| With chaining off, a search through 49,000 loose bones takes under 10 s. | test/searches.py times it for skeletons of several shapes. |

### Running the checks
`stet prove --thorough` checks the proofs, and `stet test --thorough --scripts` runs the tests. The scripts need Python and psql.

slow/long_chains.py fills every quota with chaining on. It takes minutes, so run it by hand, after `stet build`: `DATA=$(mktemp -d) PROGRAM=tmp/main PORT=8099 URL=http://127.0.0.1:8099 kit/bin/with-database slow/long_chains.py`.
