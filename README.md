# flipscreen
Some of a popular application's crashes come from bad memory chips, which no change to the code will fix. flipscreen reads a batch of crash dumps, sets those crashes aside, and ranks the bugs that are left, so that a release manager knows what to fix first.

It compares each dump's code with the shipped *image* of the program, decodes the faulting instruction, and tests whether one flipped bit explains the crash. The dumps come from an invented machine, which [MACHINE.md](MACHINE.md) describes.

## Triaging a night's crashes
These commands build the program, make up an image and 13 dumps in the new folder `demo`, and triage them:

    stet build
    tmp/main sample --out demo
    tmp/main triage demo/app.image demo --top 2

The last one prints this:

    bug at offset 0x00000008: 6 machines, 6 crashes
      verdicts   6 probable software
      cause      a bug overwrote the pointer (6 of 6)
      dump       demo/08-wrong_constant.dump
    bug at offset 0x00001788: 1 machine, 1 crash
      verdicts   1 probable software
      cause      the program used an object after freeing it (1 of 1)
      dump       demo/05-use_after_free.dump
    and 4 more bugs
    machine 853b559647364cea: 1 crash
      verdicts   1 probable hardware
      dump       demo/01-flipped_pointer.dump
    machine d14224b2094538be: 1 crash
      verdicts   1 probable hardware
      dump       demo/02-flipped_instruction.dump
    13 crashes: 11 in 6 bugs, 2 set aside on 2 machines

The bugs come first, starting with the one that hit the most machines. Then come the machines that have crashes *set aside* as the fault of their hardware. Dumps with the same bytes are one crash, and are recognized by their SHA-256.

For a real night, give `triage` the image that you shipped, and then any number of dumps or folders of .dump files. A dump that's damaged, or is from another build, is *refused* with a line on standard error, and the rest are still read.

| Option | What it does |
|-|-|
| `--top N` | It lists at most N bugs and N machines. The default is 20. |
| `--names N` | It names at most N dumps for each entry. The default is 1. |
| `--many N` | It blames software for a bad value that N machines share. The default is 3, however large the batch is. |
| `--stuck MACHINE:BIT` | It sets aside the crashes of a [stuck bit that you already know](#stuck-bits-that-you-already-know). |

Raise `--many` for batches of thousands, where real flips coincide. In `sample --dumps 13000`, 12 of the 3,000 planted flips are called software by default, and none is with `--many 8`.

## Looking at the evidence
`scan` shows why each dump got its verdict. It reads, refuses and judges dumps as `triage` does, but keeps the copies. It takes `--many` too, and `--brief` prints only the verdicts.

    tmp/main scan demo/app.image demo/01-flipped_pointer.dump

That prints this:

    demo/01-flipped_pointer.dump: probable hardware
      machine    853b559647364cea
      fault      bad access to 0x4e2fd238, at pc 0x00b49b08
      decoded    load r1, [r2+8], at offset 0x00009b08
      pointer    r2 = 0x4e2fd230 is far from any object (expected: Timer)
      repair     flip bit 26 to get 0x4a2fd230 (a live Timer)
      code       0 words changed in 16 pages, allowing for fixups
      likeliest  hardware: a bit flipped in the pointer
      competing  software: a bug overwrote the pointer

    1 dump: 1 probable hardware, 0 possible hardware, 0 inconclusive, 0 probable software

A verdict depends on the rest of the batch, so scan the whole folder to see the ones that `triage` counted.

## Exit codes
`scan` and `triage` have the same exit codes.

| Code | What it means |
|-|-|
| 0 | Every dump was read, and the whole report was written. |
| 1 | A dump was refused, and the whole report on the others was written. |
| 2 | The image or the command line was bad. |
| 101 | Some of the standard output couldn't be written, whether or not a dump was refused. Losing a line on standard error doesn't give 101. |
| 102 | Memory ran out. |
| 141 | The reader closed its pipe early, which ends the program quietly. |

## How a dump is judged
The rest of this page uses these terms.
- A *fixup* is an address that the loader writes into the code. It never counts as a change.
- An *access site* is a load, store or call for which the image says what type of object its pointer should lead to.
- A *repair* changes one bit. A word of code's repair gives the word that was loaded, and a pointer's gives the start of a live object of the expected type. So a pointer has repairs only at an access site.
- A pointer *looks flipped* if it has a repair, and is far from any object, near one or in the middle of a live one. A pointer that's null, poisoned, freed, mistyped or in the program's code doesn't, since an ordinary bug often leaves those one bit from an object by chance.
- A *bad value* is a bad pointer, a changed word of code, the wrong bit in either, or a fault that the machine can't have raised there.
- A bad value is *widespread* if at least `--many` different machines have it. Chips fail independently, so such a value is probably a bug's. One wrong bit in different pointers, or one word at different offsets, could be chance, so it also has to meet the batch rule or the word rule below, or the quarter rule in [NOTES.md](NOTES.md).
- Code is *patched* if it has changed, and at least half of the changed words have more than one wrong bit.

The first row that fits gives the verdict.

| What's found | Verdict |
|-|-|
| A widespread value | probable software |
| Patched code | probable software |
| One wrong bit in the faulting instruction, which would have raised no fault as it was shipped | probable hardware |
| A pointer far from any object, with a repair that lets the shipped instruction run | probable hardware |
| Either of those flips, if the program would have crashed there without it | possible hardware |
| One wrong bit elsewhere in the code | possible hardware |
| A pointer near an object or in the middle of a live one, with a repair | possible hardware |
| A fault that the machine can't have raised there | possible hardware |
| A null, poisoned, freed, mistyped or miscalculated pointer, one into the program's code, a failed check, or running shipped data | probable software |
| Any other bad pointer, or a jump out of the code | inconclusive |

### One wrong bit all over a batch
Each bit is counted by the different machines whose pointer looks flipped and has a repair at that bit, at any instruction. The bit is widespread, in every dump that counted for it, if its count is at least 10, at least `--many`, and at least three times the ninth largest count of any bit. That's *the batch rule*. Dumps can't always tell a bug from chance, so it can be wrong both ways.

A bug that spreads over many instructions can still be called probable hardware in these cases:
- It's on fewer than 10 machines, or fewer than `--many`, so raising that hides more.
- Nine bits each have over a third as many machines, as with nine similar bugs, or a small bug among many real flips.
- It spoils a different bit each time.

Real flips can be called probable software in these cases:
- They have the same bit as a bug.
- They favor a few bits, as a weakness in one model of chip would. When eight or fewer bits are ever wrong, the ninth count is 0, and any bit with enough machines meets the rule.
- A bit meets the rule by chance, which mostly happens when each bit has only a few flips. With 50 real flips over 12 bits, one of those bits met it in 8 of 100 samples. With 100 flips, none did.

### One bad word all over a batch
Each value is counted by the different machines where a word of code with one wrong bit holds it, at any offset. The value is widespread, in every dump that counted for it, if its count is at least 10, at least `--many`, and at least a quarter of the machines that have any word with one wrong bit. That's *the word rule*, and it's a guess too.

A bug that leaves its word at different offsets can still be called hardware in these cases:
- It's on fewer than 10 machines, or fewer than `--many`.
- Over four times as many machines have a flip in their code, as with five similar bugs, or a small bug among many real flips.
- It leaves different values, as when it sets the same bit in different instructions, or in a word that's fixed up for each machine's base.

Real flips can be called probable software in these cases:
- They leave the same value as a bug, or the dump has that bug's word anywhere else in its code.
- The program repeats one instruction many times, and only a few of its bits tend to fail, or to cause a crash when they do.

## Where `triage` counts a crash
A *stuck bit* is one that keeps going wrong on one machine. `triage` finds some, and you can give it others. Neither kind changes a verdict.

A crash is set aside if it's probable hardware. It's also set aside if its pointer has a repair at one of its machine's stuck bits, and that very repair would have let the shipped instruction run. That pointer needn't look flipped. A crash with a widespread value or patched code is never set aside.

Every other crash is in a bug. That's the bug of its wrong bit if only the batch rule made it widespread, and that of its bad word if only the word rule did. Otherwise it's the bug of its faulting instruction, or the one for all crashes outside the code. So two bugs at one instruction are listed as one.

A *hook*, or any other patch elsewhere in the code, isn't given as the `cause` if the faulting instruction is unchanged and can raise the recorded fault, though `scan` still reports it. [NOTES.md](NOTES.md) has the smaller rules, such as how ties are broken.

### A stuck bit that's found is a guess
A machine's bit is found stuck if its pointers look flipped, with a repair at that bit, at three or more different instructions. Crashes with a widespread value or patched code don't count toward the three. This can be wrong both ways.

A bug's crashes can be set aside in these cases:
- The bug spoils the same bit at three instructions, as a leftover tag or a pointer that's off by a power of two can, on too few machines to be widespread. Raising `--many` hides more.
- A machine with a crowded heap crashes often, since overruns there are often one bit from an object by chance.
- The bit really is stuck, but a null, freed or mistyped pointer from a bug happens to have a repair at it. Whether the bit went to 0 or to 1 isn't looked at.
- Several machines share an id, since they count as one.

Unless they're probable hardware or you give the bit, a failing machine's crashes can stay among the bugs in these cases:
- Its pointers look flipped at fewer than three instructions in this run, however often it crashed. A flip that lands on a freed or mistyped object doesn't count toward the three, and nor does one in the code, or at an instruction that isn't an access site.
- They come from a second bad bit, since at most one is found for a machine.
- They have patched code, or a widespread value, as when a bug or other machines have the same bit. Giving the bit doesn't move those.

### Stuck bits that you already know
Nothing is remembered between runs, so give `triage` the stuck bits that it found before. Each is a machine's 16 hex digits, in either case, a colon and a bit from 0 to 31. Repeat the option for each bit.

    tmp/main triage demo/app.image demo --stuck 853b559647364cea:26

That machine's heading is now this:

    machine 853b559647364cea: 1 crash, bit 26 stuck

A given bit sets crashes aside as a found one does, however few they are. Stuck bits are still found as usual, and a heading lists both kinds, even a given bit that no crash has. A machine with no crash set aside isn't listed, and `scan` doesn't take the option.

So as not to hide a bug, a given bit that meets the batch rule sets nothing aside, though it's still listed. Otherwise you're taken at your word. A wrong bit, or one on a machine that's since been mended, sets aside any bug's crash there that a repair at that bit happens to mend.

## What's proved
The proofs are about what the program works out. Reading the files' fields, passing on the options and printing the answers are only tested. Below, code is *intact* if no dumped word of it has changed. A page that wasn't dumped is taken to be as it was loaded.

These hold for any dump and image:
- A dumped word of code is counted as changed exactly when it differs from the shipped word with its fixup applied, at any load address. No word is counted twice.
- The faulting instruction is the word at the program counter, as it was dumped, or from the image with its fixup if its page wasn't. If it's unchanged, its fault is called impossible exactly when MACHINE.md rules that fault out.
- A pointer is examined exactly when the instruction that was shipped there would fault on it, whatever has happened to the code and whichever fault was recorded. It's that instruction's base register, and its expected type is the one that the image gives for that offset. It's counted as a bad value unless it's *good*: the start of a live object, of the expected type if there is one.
- The shipped instruction is said to fault exactly when MACHINE.md says that it would, with the dump's registers and heap. The same goes for whether each of its pointer's repairs would let it run.
- A pointer is called good, mistyped, inside an object, freed, null, poisoned, near, in the code or far exactly when it is, going by every object in the heap and where the image was loaded. The object that it's called near is the one with the nearest byte, or the lower on a tie. A heap is accepted exactly when its objects are in order, aren't empty and don't overlap.
- Every repair changes exactly one bit, which is the one that it names. That a repair of code turns the dumped word back into the loaded one is only tested.
- Each repair of a pointer turns its dumped value into the start of a live object of the expected type. No such repair of a bad pointer is missed. Where the image gives no type, a pointer gets no repairs.
- A dump's evidence is gathered unless it has another build, a base where the image can't be loaded, or a page or a type that the image doesn't.

These hold for any batch of dumps:
- The count for each bad value is the number of different machines that have it, whatever the order of the dumps. A value is widespread exactly when that count is at least `--many`, except that a wrong bit in different pointers may be chance. So it also has to meet one of two rules: [NOTES.md](NOTES.md)'s quarter rule at one instruction, or the batch rule over all of them. Likewise, a word at different offsets also has to meet the word rule.
- Each dump is given one verdict to print, which is that of the first row that fits in the table above.
- So a dump with a widespread value is always probable software. That includes every dump that counted for a bit which meets the batch rule, or for a word which meets the word rule. A batch from just one machine never has a widespread value.
- The quarter rule holds nothing back at an instruction whose pointers have at most four different wrong bits, however common each is.
- Probable hardware always comes with a repair of the faulting instruction or its pointer, which would have let the shipped instruction run without a fault. Possible hardware always comes with a one-bit repair or an impossible fault.
- A crash with a flip in the faulting instruction, in a pointer far from any object, or in both, drops to possible hardware if the program would have crashed there anyway. The bug that's left is then a competing explanation. That's proved for a dump with no widespread value, and no word of code with several wrong bits.
- With intact code and a fault that isn't impossible, a null, poisoned, freed or mistyped pointer is probable software, and so is one in the program's code.
- With intact code, a fault is called impossible exactly when MACHINE.md rules it out, even if the program counter is outside the image. That crash is probable or possible hardware, unless it has a widespread value.
- Every verdict has a competing explanation from the other side, hardware or software.

These hold for `triage`, with any `--stuck` bits, once the copies have been dropped:
- Each crash keeps the verdict that a scan gives it, and is put in the bug, or under the machine, that the rules above and in [NOTES.md](NOTES.md) call for. A machine's stuck bits are those that were given for it, and the one that the rules find, if any.
- No crash is set aside if it has a widespread value or patched code.
- A crash is set aside only if some repair of the faulting instruction or its pointer would have let the shipped instruction run. Unless the crash is probable hardware, undoing one of its machine's stuck bits, given or found, would have.
- A bit that meets the batch rule is never found stuck. Giving it sets no crash aside, though it's still listed as one of that machine's stuck bits.
- Giving more bits changes no verdict, moves no other machine's crash, and never sends a crash back among the bugs, or to another bug. The order of the given bits, and any repeats, change no crash's place.
- Each crash is in exactly one entry, and the entries' crashes add up to the batch. Each entry's count of different machines is right, and the entries are in the order that NOTES.md gives.
- A crash's verdict and its place are the same whatever the order of the dumps, and however often any is repeated. That the printed text is the same is only tested.
- Every crash has a software explanation other than a widespread value, so a bug always has a cause to show.

These hold for the program as a whole:
- No file is accepted unless it starts with the right letters and ends with a matching checksum. That damage spoils the checksum is only tested.
- Decoding and encoding an instruction undo each other, and a word is illegal exactly when MACHINE.md says so.
- No file can make the decoders, the gathering of evidence or the choice of a verdict panic, short of running out of memory. That doesn't cover counting the machines, the rest of a triage or writing the reports.
- Neither `scan` nor `triage` changes a file.
- The program exits with 0 or 1 only after the system has confirmed that all that it printed to standard output was written.

## What's only tested
- Each field of a file is read as MACHINE.md lays it out. A good file is accepted, and one with a flipped bit or a missing end is refused. A damaged file of over 16 MB is refused without being loaded, unless it comes through a pipe.
- A batch's files are found, each one's name stays with its evidence, and one that's refused doesn't stop the rest.
- The right explanations are listed, beyond what's proved above.
- The right text is printed. That includes the names of the verdicts, the disassembly, the totals, and which repairs and widespread values are shown in what order.
- The command line is read correctly, including `--stuck`, and the exit code is the right one, including 101 for lost output.
- `triage` finds the copies and keeps the right name. It shows the right cause and dumps, skips a hook as the cause when it should, counts the verdicts, cuts each list at `--top` and prints the right totals.
- What `sample` plants is found from its files.

The tests of each rule run the whole program, and are in src/end_to_end. Whole scans of drawn batches are also compared with a plain model, src/model.tests, from their files to the verdicts, repairs, changed words, widespread values and totals that they print. The draws reach every row of the table, each kind of bad value, and both sides of the quarter rule, the batch rule and the word rule. The whole output of `triage` is compared with src/triage_model.tests, on batches with copies and failing machines, each in two orders, with and without given bits. That model works out the cause of a fault that the shipped instruction raised, and takes any other from the report that `scan` prints.

## Time and memory
On four cores, with the files cached, a scan of 10,000 dumps (2.6 GB) took 0.11 s and 13 MB of memory. It holds the image, one dump for each core, and every changed word that it finds, at about 60 bytes each. So 51 MB of dumps whose code was all garbage took 0.8 GB. A word with one wrong bit is counted in three ways, so as many of those, all different, took 2.1 GB and 16 s. `triage` also hashes each dump, and took 1.2 s and 22 MB for 20,000 of them (2.7 GB).
