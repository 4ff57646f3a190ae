# Notes

## Open questions
- **How many machines are "many"?** SPEC.md doesn't say. It's 3 unless `--many` says otherwise, and only the dumps of one run are counted. It doesn't grow with the batch, so in a large one real flips coincide and are called software. That happens to 28% of the flipped instructions in `sample --dumps 13000`, and to none with `--many 8`.
- **What if a dump has both a widespread bad value and a flipped bit of its own?** It's called probable software, and the flip is listed as a competing explanation. Setting a real bug aside costs more than looking at one crash too many. So a patch that many machines carry makes all of their crashes probable software.
- **Should a bad value be the same at different instructions?** Only a pointer's exact value is. One wrong bit in different pointers, a changed word and an impossible fault are counted for each offset apart. So a bug that leaves a tag in pointers all over the program can be called probable hardware. Counting across offsets would catch it, but would need a rule for chance.
- **Is the quarter rule wanted?** It isn't in SPEC.md. It keeps real flips at a busy instruction from being called software, but five bugs there, each with its own bit, can all be called probable hardware. Without it, `--many` alone would decide.
- **Is a crash hardware if it would have happened without the flip?** It's called probable hardware, as when the flipped bit is in a trap's number, or in a load whose pointer is null anyway, or when the repaired pointer would still overrun its object. Those could be possible hardware instead.
- **Is a pointer into the code a sign of a bug?** It's judged by the heap alone, so it's usually far from any object, and is then probable hardware if one bit repairs it. It could be treated like a mistyped pointer instead.

## Rules that must always hold
1. An address that the loader fixed up is never reported as corruption, and every other change to a dumped code word is.
2. A suggested repair differs from the dumped value by exactly one bit.
3. A repaired pointer is the start of a live object of the expected type, and no such repair is missed.
4. The same bad value on many machines is probable software trouble. One machine that crashes many times is still one machine.
5. No crash is set aside as probable hardware without a flipped bit to show for it, in the faulting instruction or its pointer.
6. Every dump that can be read gets a verdict, its evidence and a competing explanation.
7. A file that was damaged on its way here is refused. It isn't blamed on the machine's memory, and it doesn't stop the other dumps from being examined.

## Other rules
- A scan is for one build. A dump from another build is refused.
- A refused dump doesn't count toward any bad value's machines.
- A bad pointer is the same bad value at any instruction, and a stray program counter counts as one. A changed word of code is the same only at the same offset. Impossible faults at one instruction count as the same too.
- The same wrong bit in one instruction's pointer is widespread only if it also accounts for a quarter of the machines whose pointer looks flipped there. It's also enough to account for a quarter of the wrong bits there, when no bit is counted for more machines than this one. That's *the quarter rule*.
- A pointer that's in no object is null if it's within a page of 0 on either side. Failing that it's poisoned if it's the poison word, and then near an object if it's within a page of it.
- A pointer is miscalculated if it's near an object, in the middle of a live one, or good but used to reach a word that can't be accessed. It looks flipped if one bit repairs it, and it's far from any object, near one or in the middle of a live one.
- An object that runs past the end of memory is accepted, and doesn't wrap around to address 0.
- A pointer is examined and counted whenever the shipped instruction at the program counter would fault on it, even if that instruction has changed or another fault was recorded. A register that only the changed instruction names is left alone.
- A pointer gets repairs only at an access site. A stray program counter gets none.
- A report lists a dump's first 8 changed words, the faulting one, and its first 8 widespread values, and counts the rest.
- A link that leads out of its folder is refused, unless the command line names the link itself.
- Subfolders aren't searched. A folder with no .dump files gives 0 dumps, and isn't an error.
- `sample` only writes to a new or empty folder, and names each dump after its real cause.
