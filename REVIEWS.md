# Reviews

## 2027-01-08, at fef719f
One minor bug, of speed. I saw no wrong answer, lost data or panic.

### Bug: a search is slow if the skeleton has many fragments of unknown side
- **Input.** Chaining is off, and there are no proportions. The only type is `rib`, paired, with a count of 200. Every bone is an adult's rib from layer 3, broken at 400 mm. A skeleton holds 400 of unknown side, none joined, and 49,000 left ones are loose. Ask for `GET /skeletons/:id/exclusions`.
- **Right answer.** `{"items":[]}` within seconds. README.md says that a search may take 10 s with every quota full, and this one takes 0.4 s if the loose ribs' side is unknown too.
- **What it did.** It gave that answer after 30 to 36 s, even with `limit=1`. The quickest run, with another name for the type, took 18 s. Eight at once took 55 to 78 s each, on four cores. Another caller's reads weren't held up.
- **Candidates too.** If the skeleton holds 200 of those fragments and 200 whole left ribs, its empty page of candidates takes 11 to 19 s.
- **It takes an unusual quarry.** With 5,000 loose ribs, the exclusions took 3.3 s. With 100 in the skeleton and 45,000 loose, they took 1.3 s.

### For the owner to decide
I saw each of these. README.md or NOTES.md names the gap or the limit behind all but the last, so none is counted as a bug.

1. **Replacing a lead's leaked token may not lock its holder out.** The holder kept unfinished requests open to `POST /accounts/2/token`, a new one each half second, and finished one as soon as the old token got a 401. That gave them a working token, and the one that the first lead had just issued got a 401. A request held for 1.5 s works, and one held for 3 s gets a 503. Closing or demoting the account does stop it. Should replacing the token stop it too?
2. **A closed lead can keep a way in.** A token that they had issued for another lead's account still worked. Only `token_by` in the list shows it. Should closing an account end the tokens that it issued?
3. **With chaining off, as it starts, a skeleton may be one that no animal could have.** With humerus/femur 0.7 to 0.9 and tibia/femur 0.55 to 0.65, merging a humerus of 800 mm with a tibia of 1,300 gets 204. The gap for a femur is then 2,000 to 1,142 mm, and a femur fragment of 500 is still a candidate. Should chaining start on?
4. **The minimum can be too high for a carcass that lies across two beds.** Two fragments of a left femur, from layers 3 and 4, count as 2 animals.
5. **The minimum can be lower than the bones show.** NOTES.md's four femora and a juvenile humerus give 2, and take 3. A left femur of 600 mm and a right one of 2,400 give 1. Five left femur fragments of 1,700 mm give 1, and can all be joined as one bone, beside a humerus that allows a femur of at most 2,000.
6. **Two skeletons that each have a piece of the one left femur can't be merged.** It gets `does_not_fit`, with `no_room`, and the reply doesn't say that the pieces could be joined. This bears on NOTES.md's open question.
7. **A skeleton of 1,000 pieces still lists candidates.** A femur was shown with `has_empty_place`, and assigning it got a 409, `full`.
8. **An `Idempotency-Key` lasts one day, which README.md doesn't say.** That's the expiry stored with it, and the server library's manual says that a later repeat runs again. I didn't wait to see that. A correction sent again from a laptop that was offline for days could overwrite a newer one.

### What I tried
All of it was against the built server, on Postgres. The largest quarries were loaded by SQL.

- **The rules.** README.md's example, and about 90,000 drawn writes in 543 small digs, against a model written afresh, which solves for a whole animal's lengths in exact fractions. They agreed on assignments, joins, corrections, merges, counts, proportions and chaining, on both ends of every gap, and on each page of candidates and exclusions. The proportions in 75,000 messages did rule their bones out.
- **Odd input.** Labels such as `-`, `007` and `NULL`, names with emoji, combining marks and a NUL, ratios with exponents or four places, repeated and unknown fields, bad cursors, and ids at and past 64 bits.
- **Strangers and repeats.** Every route with no token, wrong ones and an excavator's. Keys used again for the same request, another request, another caller and after a refusal.
- **Races and restarts.** Sixteen callers made 994 merges and 6,286 assignments on two copies of the server, while one was killed 14 times. Every bone and join ended where the replies said. Also database connections cut during merges, and a restart with a new `ADMIN_TOKEN`.
- **The quotas.** 50,000 bones with chaining on, in five shapes of up to 500 types and 5,000 proportions. The times were about those in README.md, and a refusal of 29 MB arrived whole.

### What README.md calls proved
I read each sentence against its claims, and corrected these:

- A skeleton "takes any new bone" that fits, and a candidate is one that it "would accept". Neither claim knows of the quota on pieces (7 above).
- The minimum is "never too high" only under the dig's rules, such as one layer to an animal (4), and it isn't always "as high as repeated bones can show" (5).
- The claims about reasons take the codes from the same function as the code does, so swapping `too_long` and `too_short` would leave them true. And all that's claimed of an exclusion's final list of reasons is that it isn't empty.
- The proofs were said to reach from a route's input to its answer. But nothing is claimed of building a skeleton from its rows, finding the place that `joins` names, or making a gap, a refusal or a group of the minimum's evidence.

## 2027-01-08, second review, at f1aaf47
I looked where the review above didn't, and found no new bug. Its slow search is still there, and took 26 s.

### For the owner to decide
I saw each of these. None is counted as a bug, since the documents name the gap, or an owner could fairly want it. The numbers go on from those above.

Items 9 and 10 need a quarry where a write takes seconds. Mine had the 500 types and 5,000 proportions of the last shape in slow/long_chains.py, and a skeleton with a fragment of each type.

9. **A write that has begun is saved even after its account is closed.** With chaining on, an excavator started a merge, and a lead closed their account a second later. That got 204, and both skeletons were still listed. Six seconds later the merge got 204, and one skeleton was gone. A closed lead's `PUT /chaining` and a demoted lead's proportion were saved in the same way. NOTES.md says that a write "still on its way" gets a 401 or 403, which only holds until the write begins. Should closing an account stop such a write, or wait for it?
10. **One excavator can hold up the service, and their own closing.** With chaining on, a merge took 6 s to be refused for `other_layer`, and `GET /healthz` gave 503 for five of them. A monitor could take the server for dead. With 16 to 64 of those merges sent over and over, closing that account took 4 to 62 s, and in two of four runs got a 503 first. README.md says that merges hold up other requests, but doesn't mention the health check. Should one caller's slow writes be limited?
11. **Deleting a type that has no bones cuts the chains through it, with no warning.** With chaining on, humerus/femur 0.7 to 0.9 and tibia/femur 0.55 to 0.65, a humerus of 800 mm rules out a tibia of 1,300. `DELETE /bone-types/femur` gets 204, both proportions are gone, and the tibia is a candidate. NOTES.md says that they're deleted, but a type without bones now matters. Should this be refused while the type has proportions?
12. **An older build that's left running can make a skeleton unreadable.** README.md says to stop it first, but nothing enforces that. After the new build had turned chaining on, the one at ef4e44b still put that tibia beside that humerus. The new one then gave 409 for the skeleton, its candidates and its exclusions, until the tibia was made loose. When the old one set tibia/humerus to 2 to 3, showing the skeleton panicked and got a 500, until that proportion was deleted.
13. **A filter that a route doesn't have is ignored.** With one bone in layer 3 and one in layer 4, `GET /minimum?layer=4` gives the whole quarry's 2 animals. `GET /bones` does take `layer`, so that's an easy slip, and `GET /bones?tpye=femur` lists every bone. An unknown field in a body gets a 400. Should one in a query too?
14. **Some proportions take up to twice README.md's times.** Take 500 types, each 0.997 to 1.003 of the one before, and 4,500 random pairs that are d apart, for d up to 100, each 1/1.006^d to 1.006^d. With a fragment of each type in one skeleton, turning chaining on took 21 to 25 s, where README.md says 15 s. Showing the skeleton took 19 s, where it says 10 s. A real dig is unlikely to have these.

### What I tried
All of it was on Postgres 15, against the program from `stet build` or `stet release`.

- **Long chains.** 68 drawn digs of 20 to 60 types, with chaining on, exact ties, fixed ratios and lengths from 1 to 20,000 mm, against a new model in exact fractions. They agreed on 9,600 assignments, 136 merges, 20,000 gaps and the bones of 378,000 reasons. Each of 339 contradictions named a loop that can't be met. In a tenth of the reasons I checked that `through`, of up to 45 types, was the tightest chain. I also timed 20 more shapes of proportions, with 170 or 500 types.
- **A lead's writes in races.** 150,000 requests, twelve at a time on two copies: chaining, proportions, counts and deleted types, against assignments, corrections and reads. None got a 5xx, and no skeleton broke a chain in the 2,160 rounds that ended with chaining on.
- **A quarry filled through the routes.** 49,000 bones from empty, by 1 to 128 callers at once, with the database's rules on and no `analyze` by hand. All were accepted, the slowest in 8 s, and searches and a merge then took under 0.3 s.
- **Upgrades and backups.** Digs made by the builds at 851d012 and ef4e44b, opened by two new copies at once. Bones, joins, searches, tokens and idempotency keys were kept, and the old builds wouldn't start again. After `pg_dump` and `pg_restore` the replies were the same, and the database still refused two layers in a skeleton. A token that was replaced on one copy failed at once on the other.
- **A page of exclusions while it's being sent.** It was 103 MB. Sixty slow readers held up nobody, and deleting the skeleton didn't cut it short. Closing the reader's account, or SIGTERM, reset the connection within 20 s, so a partial page didn't look whole.
- **Odd requests.** Corrections with nulls, wrong shapes and other content types, one list's cursor in another, HEAD, HTTP/1.0, and one idempotency key sent 32 times by 16 callers at once.
