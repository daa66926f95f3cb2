# Notes

## Rules that must always hold
1. A skeleton never holds more of a bone than one animal has.
2. Every bone in a skeleton, and every candidate for it, is compatible with every bone already assigned.
3. A whole bone is ruled out for its length exactly when it's outside its gap's lengths. A broken bone's length is only a lower bound, so only the greatest counts, and it's never too short.
4. While chaining is on, every skeleton could be completed: some lengths for its missing bones and full lengths for its broken ones meet all the proportions at once. No bone that would keep that true is refused for its length. Those lengths needn't be whole or within 1 to 20,000.
5. The minimum never claims more animals than the bones prove. Fragments that could be one bone never raise it.
6. Every loose bone is either a candidate, or excluded with a reason.
7. Whatever a message says about a bone or a type is true, and the proportions that a reason or a refusal names really do rule out what it says.
8. No bone is recorded twice under one label, or is in two skeletons.
9. A merge happens whole or not at all. It loses no bone and leaves none loose, even if someone is assigning bones to either skeleton at that moment. Fragments that were joined before it are joined after it, and no others are.
10. A proportion only goes when a lead deletes or replaces that proportion.
11. Only the dig's team sees or changes anything, and only a lead changes bone types, proportions and accounts. Access ends when it's taken away: only an account's newest token works, and a closed account never gets in again, even if it's closed while a token is being issued for it. Once replacing a token, or closing or demoting an account, has been answered, nothing more is saved by the access that it took away.
12. Everyone who can sign in is in the list of accounts, with the role that they really have.
13. No route but `/healthz` ignores a name in its query.

## Other rules
### What's recorded
- A label is 1 to 40 capital letters, digits or hyphens, and can't be changed. A type's name is 1 to 60 lower-case letters, digits or hyphens.
- A skeleton's or an account's name is any 1 to 100 characters. A skeleton's is unique as it's spelled, and accounts may share one.
- Every field of a bone is required. A length is 1 to 20,000 whole millimeters, a layer is a number from 0 to 999, and a type's count is 1 to 200.
- A type that has bones can't change between paired and unpaired.
- A proportion includes both of its ends, which are 0.001 to 1000. Types that have none may have any lengths.
- A pair of types has one proportion, so setting `b/a` replaces `a/b`. A type's proportion to itself holds both ways round, and needs min < 1 < max.

### Which bones belong together
- One animal has one layer and one maturity. If a carcass straddles two beds, record them as one layer, or the minimum will be too high.
- An unknown side or maturity may be any.
- Any broken bones of one type and layer could be one bone, unless their sides or maturities are known to differ. Their lengths aren't added up, however many there are, since a bone can split lengthwise. A whole bone has no missing piece, so a fragment beside it is a second bone.
- Being compatible is a matter of two bones at a time. While chaining is off, only the proportion between their own types counts, so a skeleton may be one that no animal could have. Its humerus may need a femur of at most 1,142 mm, and its tibia one of at least 2,000 mm. A short femur fragment still fits it, since it's the humerus and the tibia that disagree.
- A chain may be of any length, take each proportion either way round, pass through types that have no bones, and end at the type where it began. Its limits multiply exactly, and include both ends.
- A reason's `through` follows the tightest chain, even if a shorter one would also rule the bones out. Its message gives that chain's proportions in order from the refused bone's end, and gives one just once if the chain goes out and back by it.
- Candidates are each compared with the skeleton, and not with one another.

### Changing a skeleton
- A change that contradicts a skeleton is refused, and nothing is taken out of a skeleton silently. The reasons describe the bones, counts and proportions as that change would have left them.
- Deleting a bone takes it out of its skeleton.
- Each fragment takes a place of its own in a skeleton, unless it's assigned as joining another. A merge never joins fragments to make room: if each skeleton has a piece of the one left femur, it gets `no_room` until one is made loose, and the reply doesn't say that they could be joined.
- A merge puts the moved elements after the skeleton's own, in the order that they had. One that's both too large and wouldn't fit gets `full`.

### The minimum
- The minimum is what repeated bones prove, and can be below the true least number. Two adult femora of unknown side, two left femora of unknown maturity and a juvenile humerus, all whole and from one layer, count as 2 animals, but take 3.
- Proportions don't raise the minimum. A small left femur and a huge right one can't share a skeleton, but count as one animal.
- The minimum counts every bone, in a skeleton or not, and doesn't depend on the skeletons. Of fragments that could be one bone, it cites one.

### Access
- Anyone on the team may correct any bone, and change or delete any skeleton.
- Any lead but account 1 may demote or close themselves.
- The accounts that a lead added, and the tokens that they issued, go on working once that lead is closed or demoted. So a closed lead who kept another account's token can still get in by it. The list of accounts shows which those are, unless they're from before it kept track.
- A write that isn't saved yet when its token is replaced, or its account is closed or demoted, gets the 401 or 403 that a new one would. A demoted lead's write that any excavator may make goes ahead, or gets a 503 if it took over 3 s to arrive.
- ADMIN_TOKEN is replaced by restarting, so the old one works until every copy that has it has stopped.

### Requests
- An `Idempotency-Key` belongs to an account, and outlasts its token. A lead's write that's repeated under its key after a demotion gets a 403, and isn't done twice.
- A name in a query counts even if it has no value. An empty one, as in `?=1`, gets `unknown_name` with no `field`.
- A 401 or a 403 comes before the 400 for an unknown name in a query, which comes before any refusal about the path's ids, the body or an `Idempotency-Key`.
- The quotas are 50,000 bones, 500 types, 5,000 proportions, 1,000 skeletons and 1,000 pieces in a skeleton. A write past one gets a 409 with the code `full`.
