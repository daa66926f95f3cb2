# Notes

## Open questions about the spec
- **Can one animal lie in two rock layers, or have bones of two maturities?** Taken as no. If a carcass can straddle two beds, record them as one layer, or the minimum will be too high.
- **Should proportions raise the minimum?** Taken as no. The spec has repeated bones prove it, and a proportion is only plausible. So a small left femur and a huge right one can't share a skeleton, but count as one animal.
- **When could fragments be one bone?** The spec doesn't record which part of a bone survives. So any broken bones of one type and layer could be, unless their sides or maturities are known to differ. Their lengths aren't added up, since a bone can split lengthwise. A whole bone has no missing piece, so a fragment beside it is a second bone.
- **Is "compatible" more than pair by pair?** Taken as no. Proportions aren't chained through a third type, and a broken bone is compared with each other bone separately, without settling on one full length for it.
- **What if a new proportion, or a correction, contradicts a skeleton?** It's refused, and the reply names the bones. Nothing is taken out of a skeleton silently.

## Rules that must always hold
1. A skeleton never holds more of a bone than one animal has.
2. Every bone in a skeleton, and every candidate for it, is compatible with every bone already assigned.
3. A broken bone is never ruled out for being too short: its length is only a lower bound.
4. The minimum never claims more animals than the bones prove. Fragments that could be one bone never raise it.
5. Every loose bone is either a candidate, or excluded with a reason.
6. No bone is recorded twice under one label, or is in two skeletons.
7. Only the dig's team sees or changes anything, and only a lead changes bone types, proportions and accounts.

## Other rules
