# Notes

## Open questions
- **Is a message that standard error couldn't take "lost output"?** The program says no: only standard output, which holds the report, gives 101. If a refusal's line is lost, the exit code is still 1 and the totals still count it.

## Rules that must always hold
1. An address that the loader fixed up is never reported as corruption, and every other change to a dumped code word is.
2. A suggested repair differs from the dumped value by exactly one bit.
3. A repaired pointer is the start of a live object of the expected type, and no such repair is missed.
4. The same bad value on many machines is probable software trouble. One machine that crashes many times is still one machine.
5. No crash is probable hardware unless undoing a flip that its report shows, in the faulting instruction or its pointer, would have let the shipped instruction run without a fault.
6. Every dump that can be read gets a verdict, its evidence and a competing explanation.
7. A file that was damaged on its way here is refused. It isn't blamed on the machine's memory, and it doesn't stop the other dumps from being examined.
8. A bit that's widespread by the batch rule, or a word that is by the word rule, both below, is never blamed on hardware, whatever the order of the dumps. One machine's crashes, however many, never make it so.
9. `triage` counts every crash exactly once, in one bug or under one machine, and its output is the same whatever the order of the dumps.
10. No crash is set aside if it has a widespread value, or unless undoing a flip that its report shows would have let the shipped instruction run.
11. When `scan` or `triage` exits with 0 or 1, its whole report was written.
12. A stuck bit, given or found, sets a crash aside only if undoing that bit would have let the shipped instruction run.

## Other rules
- A scan is for one build. A dump from another build is refused.
- "Many" machines is 3 unless `--many` says otherwise, however large the batch is. Only the dumps of one run are counted.
- A widespread value outranks a dump's own flip. The dump is probable software, its repairs are still listed, and the flip competes.
- A refused dump doesn't count toward any bad value's machines.
- A bad pointer is the same bad value at any instruction, and a stray program counter counts as one. A changed word of code is the same only at the same offset, except by the word rule. Impossible faults at one instruction count as the same too.
- The same wrong bit in one instruction's pointer is widespread only if it also accounts for a quarter of the machines whose pointer looks flipped there. It's also enough to account for a quarter of the wrong bits there, when no bit is counted for more machines than this one. That's *the quarter rule*.
- Each of the 32 bits is also counted over the whole batch, by the different machines that have a pointer which looks flipped and has a repair at that bit, at any instruction. A pointer with several repairs counts for each. The bit is widespread, in every dump that counted for it, if its count is at least 10, at least `--many`, and at least three times the ninth largest of the 32 counts. Equal counts each take a place, and zeros count. That's *the batch rule*.
- A report lists the batch rule's bits after the widespread values above, lowest first. It leaves out a bit that's already widespread at the dump's own instruction, and doesn't count that among the rest.
- Each value is also counted by the different machines where a word of code with one wrong bit holds it, at any offset. It's widespread, in every dump that counted for it, if its count is at least 10, at least `--many`, and at least a quarter of the machines that have any word of code with one wrong bit. That's *the word rule*.
- A report lists the word rule's values last, after the batch rule's bits, once each and lowest first. It leaves out a value that's already widespread at an offset in that dump, and doesn't count that among the rest.
- One wrong bit in the faulting instruction gives probable hardware only if the shipped instruction, with its fixup and the dump's registers and heap, would have raised no fault. A pointer far from any object gives it only if the shipped instruction would have raised no fault with at least one of its repairs. Either is enough alone.
- A dump that loses probable hardware that way is possible hardware. Its report says that the program would have crashed there without the flip, and that bug competes. Its repairs are listed and its machine is counted like any other's. A dump that's probable software anyway gets no such remark.
- Only the faulting instruction is tried again. A jump or a call that would have gone astray raises no fault itself, since that comes at the next program counter.
- A pointer that's in no object is null if it's within a page of 0 on either side. Failing that it's poisoned if it's the poison word, then near an object if it's within a page of it, and then in the program's code if it's within the loaded image. Any other is far from any object.
- A pointer that's near is reported as near the object whose closest byte is nearest, live or freed, or on a tie the one at the lower address.
- A pointer in the program's code is judged and counted as a mistyped one. Its repairs are listed, but it doesn't look flipped.
- A pointer is miscalculated if it's near an object, in the middle of a live one, or good but used to reach a word that can't be accessed. It looks flipped if one bit repairs it, and it's far from any object, near one or in the middle of a live one.
- An object that runs past the end of memory is accepted, and doesn't wrap around to address 0.
- A pointer is examined and counted whenever the shipped instruction at the program counter would fault on it, even if that instruction has changed or another fault was recorded. A register that only the changed instruction names is left alone.
- A pointer gets repairs only at an access site. A stray program counter gets none.
- A report lists a dump's first 8 changed words, the faulting one, and its first 8 widespread values, and counts the rest.
- A link that leads out of its folder is refused, unless the command line names the link itself.
- Subfolders aren't searched. A folder with no .dump files gives 0 dumps, and isn't an error.
- `sample` only writes to a new or empty folder, and names each dump after its real cause.

## Other rules of `triage`
- It reads, refuses and judges dumps as `scan` does, with the same exit codes, and changes no file. A stuck bit changes no verdict.
- Accepted dumps with the same bytes are one crash, under the name that's first in byte order. The rest are *copies*, and so is a file that's named a second time. A refused dump is never a copy.
- Names are compared as they're printed, with their folders, and with U+FFFD for a control character. Refusals are listed in that order too.
- A crash is *local* unless it has a widespread value, or is probable software because of its changed code.
- For each machine and bit, count the different instructions at which a local crash's pointer looks flipped and has a repair at that bit. An instruction is known by its offset. The machine's bit with the highest count, or the lowest bit of those that tie, is *found stuck* if its count is at least 3.
- `--stuck MACHINE:BIT` *gives* a stuck bit, for this run alone. MACHINE is exactly 16 hex digits, in either case, and BIT is decimal digits for 0 to 31, with leading zeros allowed. Anything else is a bad command line. It may be given many times, and the same pair twice counts once.
- Giving a bit changes no verdict and no found bit, moves no other machine's crash, and never sends a crash back among the bugs.
- A crash is *set aside*, under its machine, if it's probable hardware. So is a local one whose pointer has a repair at its machine's found bit, if the shipped instruction would have raised no fault with that very repair. That pointer needn't look flipped.
- A local crash is also set aside if its pointer has a repair at a bit that's given for its machine and doesn't meet the batch rule, and the shipped instruction would have raised no fault with that very repair. That pointer needn't look flipped either. So `--stuck` overrides no rule that must always hold.
- Every other crash is in the first of these bugs that fits: `in bit N of pointers`, by its lowest such bit, if it has widespread values and all come from the batch rule; `in code that holds X`, by its lowest such value, if it has some and all come from the word rule; `outside the code`, if its pc isn't at a word of the image; and `at offset X`, by its faulting instruction.
- Bugs go by most different machines, and then most crashes. Ties go to offsets, rising, then bits, rising, then values in the code, rising, then outside the code.
- Machines follow, by most crashes set aside, and then lowest id. One with no crash set aside isn't listed, even if it has a stuck bit. A given machine needn't have any dumps.
- A machine's heading lists its stuck bits, given or found, once each and rising. A given bit is listed even if no crash has it, or it meets the batch rule.
- `verdicts` counts those that occur, in the order of `scan`'s totals.
- A bug's `cause` takes the first software explanation in each crash's report, skipping the one for a widespread value. If the faulting instruction is unchanged and can raise the recorded fault, it also skips the one for a hook. A crash outside the code has no such instruction. It shows the commonest, or on a tie the first in byte order.
- `dump` lines name an entry's first `--names` crashes, in byte order. `--top` limits the bugs and, separately, the machines, and a list that's cut says how many more there are. The totals count everything. Either option below 1 is a bad command line.
- Stuck bits, copies and refused are left out where there are none. Counts have thousands commas, and a singular noun for 1.
