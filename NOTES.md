# Notes

## Open questions about the spec
- **Does the minimum have to be the true least number?** Taken as no: it's the most that groups of repeated bones prove, which can be lower where sides or maturities are unknown. Say that a layer has two adult femora of unknown side, two left femora of unknown maturity and a juvenile humerus, all whole. That counts as 2 animals, but takes 3. The alternative is to search for the least herd, which no list of repeated bones would then prove.
- **Can one animal lie in two rock layers, or have bones of two maturities?** Taken as no. If a carcass can straddle two beds, record them as one layer, or the minimum will be too high.
- **Should proportions raise the minimum?** Taken as no. The spec has repeated bones prove it, and a proportion is only plausible. So a small left femur and a huge right one can't share a skeleton, but count as one animal.
- **When could fragments be one bone?** The spec doesn't record which part of a bone survives. So any broken bones of one type and layer could be, unless their sides or maturities are known to differ. Their lengths aren't added up, since a bone can split lengthwise. A whole bone has no missing piece, so a fragment beside it is a second bone.
- **Is "compatible" more than pair by pair?** Taken as no. Proportions aren't chained through a third type, and a broken bone is compared with each other bone separately, without settling on one full length for it. So a femur fragment fits a skeleton whose humerus needs a femur of at most 1,143 mm, and whose tibia needs one of at least 2,000 mm. The alternative is to refuse it, or to refuse that tibia beside that humerus. For now the lead can do the second by giving those two a proportion.
- **What if a new proportion, or a correction, contradicts a skeleton?** It's refused, and the reply names the bones. Nothing is taken out of a skeleton silently.
- **How does someone leave the team?** A lead asks for a new token for their account, and throws it away. Accounts can't be listed, demoted or deleted, so nobody can see which ones a departed lead added. The alternative is routes for those.

## Rules that must always hold
1. A skeleton never holds more of a bone than one animal has.
2. Every bone in a skeleton, and every candidate for it, is compatible with every bone already assigned.
3. A broken bone is never ruled out for being too short: its length is only a lower bound.
4. The minimum never claims more animals than the bones prove. Fragments that could be one bone never raise it.
5. Every loose bone is either a candidate, or excluded with a reason.
6. No bone is recorded twice under one label, or is in two skeletons.
7. Only the dig's team sees or changes anything, and only a lead changes bone types, proportions and accounts. Only an account's newest token works.

## Other rules
- An unknown side or maturity may be any.
- The minimum counts every bone, in a skeleton or not, and doesn't depend on the skeletons. Of fragments that could be one bone, it cites one.
- Each fragment takes a place of its own in a skeleton, unless it's assigned as joining another.
- Candidates are each compared with the skeleton, and not with one another.
- A proportion includes both of its ends, which are 0.001 to 1000. Types that have none may have any lengths.
- A pair of types has one proportion, so setting `b/a` replaces `a/b`. A type's proportion to itself holds both ways round, and needs min < 1 < max.
- A type that has bones can't be deleted, or change between paired and unpaired. Deleting a type deletes its proportions.
- A label is 1 to 40 capital letters, digits or hyphens, and can't be changed. A type's name is 1 to 60 lower-case letters, digits or hyphens. A skeleton's name is any 1 to 100 characters, and is unique as it's spelled.
- Every field of a bone is required. A length is 1 to 20,000 whole millimeters, a layer is a number from 0 to 999, and a type's count is 1 to 200.
- Anyone on the team may correct any bone, and change or delete any skeleton. Deleting a bone takes it out of its skeleton.
- The quotas are 50,000 bones, 500 types, 5,000 proportions, 1,000 skeletons and 1,000 pieces in a skeleton. A write past one gets a 409 with the code `full`.
