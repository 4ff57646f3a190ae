# Notes

## Open questions
- **How many machines are "many"?** SPEC.md doesn't say. It's 3 unless `--many` says otherwise, and only the dumps of one run are counted.
- **What if a dump has both a widespread bad value and a flipped bit of its own?** It's called probable software, and the flip is listed as a competing explanation. Setting a real bug aside costs more than looking at one crash too many. So a patch that many machines carry makes all of their crashes probable software.

## Rules that must always hold
1. An address that the loader fixed up is never reported as corruption, and every other change to a dumped code word is.
2. A suggested repair differs from the dumped value by exactly one bit.
3. A repaired pointer is the start of a live object of the expected type, and no such repair is missed.
4. The same bad value on many machines is probable software trouble. One machine that crashes many times is still one machine.
5. No crash is set aside as probable hardware without a flipped bit to show for it, in the faulting instruction or its pointer.
6. Every dump that can be read gets a verdict, its evidence and a competing explanation.
7. A file that was damaged on its way here is refused. It isn't blamed on the machine's memory, and it doesn't stop the other dumps from being examined.
