# Notes

## Rules that must always hold
1. An address that the loader fixed up is never reported as corruption, and every other change to a dumped code word is.
2. A suggested repair differs from the dumped value by exactly one bit.
3. A repaired pointer is the start of a live object of the expected type, and no such repair is missed.
4. The same bad value on many machines is probable software trouble. A widespread value is never blamed on hardware, and a crash that has one is never set aside, whatever the order of the dumps. That includes a bit that meets the batch rule and a word that meets the word rule. One machine that crashes many times is still one machine.
5. No crash is probable hardware, or is set aside, unless undoing a flip that its report shows, in the faulting instruction or its pointer, would have let the shipped instruction run without a fault. If a stuck bit sets it aside, given or found, the flip has to be of that very bit.
6. Every dump that can be read gets a verdict, its evidence and a competing explanation.
7. A file that was damaged on its way here is refused. It isn't blamed on the machine's memory, and it doesn't stop the other dumps from being examined.
8. `triage` counts every crash exactly once, in one bug or under one machine, and its output is the same whatever the order of the dumps.
9. When `scan` or `triage` exits with 0 or 1, its whole report was written.

## Other rules
These are the ones that neither SPEC.md nor README.md gives.

### Files
- Subfolders aren't searched. A folder with no .dump files gives 0 dumps, and isn't an error.
- A link that leads out of its folder is refused, unless the command line names the link itself.
- An object that runs past the end of memory is accepted, and doesn't wrap around to address 0.
- `sample` only writes to a new or empty folder, and names each dump after what was planted.

### Pointers
- A pointer that's in no object is null if it's within a page of 0 on either side. Failing that it's poisoned if it's the poison word, then near an object if it's within a page of one, live or freed, and then in the program's code if it's within the loaded image. Any other is far from any object.
- A pointer in the program's code is judged and counted as a mistyped one, and its repairs are listed.
- A pointer is miscalculated if it's near an object, in the middle of a live one, or good but used to reach a word that can't be accessed.
- A stray program counter counts as a bad pointer, but gets no repairs.
- To tell whether a flip mattered, only the faulting instruction is tried again, with its fixup and the dump's registers and heap. A jump or a call that would have gone astray raises no fault itself, since that comes at the next program counter.

### Widespread values
- Only the accepted dumps of one run count toward a bad value's machines.
- A bad pointer is the same bad value at any instruction. A changed word of code is the same only at the same offset, except by the word rule. Impossible faults at one instruction count as the same too.
- The same wrong bit in one instruction's pointer is widespread only if it also accounts for a quarter of the machines whose pointer looks flipped there. It's also enough to account for a quarter of the wrong bits there, when no bit is counted for more machines than this one. That's *the quarter rule*.
- In the batch rule, a pointer with several repairs counts for each of their bits. The ninth largest count is taken from all 32, so equal counts each take a place, and zeros count.

### The report of `scan`
- A dump with a widespread value still has its repairs listed, and its own flip competes.
- If a dump is only possible hardware because the program would have crashed there without the flip, its report says so. Its repairs are listed and its machine is counted like any other's. A dump that's probable software anyway gets no such remark.
- A report lists a dump's first 8 changed words, the faulting one, and its first 8 widespread values, and counts the rest.
- The batch rule's bits come after the other widespread values, and the word rule's values come last, once each and lowest first. A bit that's already widespread at the dump's own instruction is left out, as is a value that's already widespread at an offset in that dump. Neither is counted among the rest.

### `triage`
- Of the accepted dumps with the same bytes, the one whose name is first in byte order is kept. The rest are copies, and so is a file that's named a second time. A refused dump is never a copy.
- Names are compared as they're printed, with their folders, and with U+FFFD for a control character. Refusals are listed in that order too.
- If several of a machine's bits could be found stuck, the one at the most instructions is, or the lowest of those that tie. An instruction is known by its offset.
- The BIT of `--stuck` is decimal digits, with leading zeros allowed. Any other way of writing a pair than README.md gives is a bad command line. The same pair twice counts once, and a given machine needn't have any dumps.
- A bug's heading says `in bit N of pointers`, `in code that holds X`, `at offset X` or `outside the code`, which means that the pc isn't at a word of the image. A crash with several of the batch rule's bits, or several of the word rule's values, is in the bug of the lowest. One with both a bit and a value is in the bug of neither.
- Bugs go by most different machines, and then most crashes. Ties go to offsets, rising, then bits, rising, then values in the code, rising, then outside the code.
- Machines go by most crashes set aside, and then lowest id. A heading lists each stuck bit once, rising.
- `verdicts` counts those that occur, in the order of `scan`'s totals.
- A bug's `cause` takes the first software explanation in each crash's report, skipping the one for a widespread value, and a hook as README.md says. A crash outside the code has no faulting instruction, so its hook isn't skipped. The commonest is shown, or on a tie the first in byte order.
- `dump` lines name an entry's first `--names` crashes, in byte order. A list that `--top` cuts says how many more there are, and the totals count everything. Either option below 1 is a bad command line.
- Stuck bits, copies and refused are left out where there are none. Counts have thousands commas, and a singular noun for 1.
