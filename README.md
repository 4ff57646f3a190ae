# flipscreen
Examines crash dumps for signs of faulty memory, so that release managers can set those crashes apart from software bugs. It compares each dump's code with the shipped image, decodes the faulting instruction, and tests whether one flipped bit explains a bad pointer. The dumps come from an invented machine, which [MACHINE.md](MACHINE.md) describes.

## Running it
Build it with `stet build`, which writes tmp/main. Then make up some crashes, and scan them:

    tmp/main sample --out demo
    tmp/main scan demo/app.image demo
    tmp/main triage demo/app.image demo

In a scan, each dump gets a report like this one, and a line of totals comes last.

    demo/01-flipped_pointer.dump: probable hardware
      machine    853b559647364cea
      fault      bad access to 0x4e2fd238, at pc 0x00b49b08
      decoded    load r1, [r2+8], at offset 0x00009b08
      pointer    r2 = 0x4e2fd230 is far from any object (expected: Timer)
      repair     flip bit 26 to get 0x4a2fd230 (a live Timer)
      code       0 words changed in 16 pages, allowing for fixups
      likeliest  hardware: a bit flipped in the pointer
      competing  software: a bug overwrote the pointer

`scan` takes an image, and then dumps or folders of .dump files. `--brief` prints only the verdicts. `--many N` sets how many machines have to share a bad value for software to be blamed, which is 3 by default. Raise it for batches of thousands, where real flips coincide: in `sample --dumps 13000`, 12 of the 3,000 planted flips are called software by default, and none with `--many 8`. `scan` exits with 1 if a dump was refused, with 2 for a bad image or command line, with 101 if any of its standard output couldn't be written, refusals or not, and with 102 if memory ran out. Losing a line on standard error doesn't give 101. A reader that closes its pipe early ends it quietly, with 141.

The first row that fits gives the verdict.

| What's found | Verdict |
|-|-|
| A bad value, or a wrong bit in one place, that many machines share | probable software |
| A wrong bit in a pointer that stands out over the whole batch, at any instruction | probable software |
| A word of code with one wrong bit, whose value is common over the whole batch, at any offset | probable software |
| Changed code, with more than one bit wrong in at least half of the changed words | probable software |
| One wrong bit in the faulting instruction, which would have raised no fault as it was shipped | probable hardware |
| A pointer far from any object, with a one-bit repair that lets the shipped instruction run | probable hardware |
| Either of those flips, if the program would have crashed there without it | possible hardware |
| One wrong bit elsewhere in the code | possible hardware |
| A pointer near an object or in the middle of a live one, which one bit repairs | possible hardware |
| A fault that the machine can't have raised there | possible hardware |
| A null, poisoned, freed, mistyped or miscalculated pointer, one into the program's code, a failed check, or running shipped data | probable software |
| Any other bad pointer, or a jump out of the code | inconclusive |

### One wrong bit all over a batch
A bit stands out if the machines whose pointer looks flipped at that bit are at least 10, at least `--many`, and at least three times the ninth largest count of any bit. That's the batch rule. Dumps can't always tell a bug from chance, so it can be wrong both ways.

A bug that spreads over many instructions can still be called probable hardware:
- if it's on fewer than 10 machines, or fewer than `--many`, so raising that hides more
- if nine bits each have over a third as many machines, as with nine similar bugs, or a small bug among many real flips
- if it spoils a different bit each time

Real flips can be called probable software:
- if they have the same bit as a bug, since every dump that counted for the bit is
- if they favor a few bits, as a weakness in one model of chip would. When eight or fewer bits are ever wrong, the ninth count is 0, and any bit with enough machines stands out
- by chance, mostly when each bit has only a few. With 50 real flips over 12 bits, one of those bits stood out in 8 of 100 samples. With 100 flips, it did in none

### One bad word all over a batch
A value is common if the machines where a word of code with one wrong bit holds it, at any offset, are at least 10, at least `--many`, and at least a quarter of those that have any word with one wrong bit. That's the word rule. It's a guess too.

A bug that leaves its word at different offsets can still be called hardware:
- if it's on fewer than 10 machines, or fewer than `--many`
- if over four times as many machines have a flip in their code, as with five similar bugs, or a small bug among many real flips
- if it leaves different values, as when it sets the same bit in different instructions, or in a word that's fixed up for each machine's base

Real flips can be called probable software:
- if they leave the same value as a bug, or the dump has that bug's word anywhere else in its code, since every dump that counted for the value is
- if the program repeats one instruction many times, and only a few of its bits tend to fail, or to cause a crash when they do

## Ranking the bugs
`triage` reads, refuses and judges dumps as `scan` does, with the same `--many` and exit codes. It lists the bugs that hit the most machines, and then the machines that have crashes set aside as hardware.

    bug at offset 0x00000040: 3 machines, 4 crashes
      verdicts   1 possible hardware, 3 probable software
      cause      the program failed one of its own checks (4 of 4)
      dump       d/a.dump
    and 2 more bugs
    machine 0000000000000005: 5 crashes, bit 9 stuck
      verdicts   3 possible hardware, 2 probable software
      dump       d/m.dump
    11 crashes: 6 in 3 bugs, 5 set aside on 1 machine; 2 copies; 1 more refused

`--top N` limits each list, to 20 by default, and `--names N` names that many dumps for each entry, 1 by default. Dumps with the same bytes are one crash, and are recognized by their SHA-256.

A crash is set aside if it's probable hardware, or if undoing one of its machine's stuck bits in its pointer would have let the shipped instruction run. One with a widespread value or patched code never is. Every other crash is in a bug: that of its wrong bit if only the batch rule made it widespread, that of its bad word if only the word rule did, or else that of its faulting instruction, or the one outside the code. So two bugs at one instruction are listed as one. A hook elsewhere in the code isn't given as the `cause` if the faulting instruction is unchanged and can raise the recorded fault, though `scan` still reports it. [NOTES.md](NOTES.md) has the exact rules.

### Stuck bits that you already know
Nothing is remembered between runs, so give `triage` the stuck bits that it found before:

    tmp/main triage app.image tonight --stuck 0000000000000005:9 --stuck 0000000000000005:10

Each is a machine's 16 hex digits, in either case, and a bit from 0 to 31. That machine's crashes are set aside if their pointer has a repair at that bit, however few they are, and whether or not the pointer looks flipped. Stuck bits are still found as usual, and a machine's heading lists both kinds, even a given bit that no crash has:

    machine 0000000000000005: 4 crashes, bits 9, 10 stuck

A given machine with no crash set aside isn't listed. No verdict changes, and `scan` doesn't take the option.

So as not to hide a bug, a given bit doesn't set a crash aside:
- if the crash has a widespread value or patched code
- if the shipped instruction would still have faulted with that bit undone
- if that bit stands out over the whole batch, by the batch rule

Otherwise you're taken at your word. A wrong bit, or one on a machine that's since been mended, sets aside any bug's crash there that happens to have a repair at it.

### A stuck bit that's found is a guess
A machine's bit is found stuck if its pointers look flipped at that bit at three or more different instructions. That changes no verdict, and it can be wrong both ways.

A bug's crashes can be set aside:
- if it spoils the same bit at three instructions, as a leftover tag or a pointer that's off by a power of two can, on too few machines to be widespread. Raising `--many` hides more
- by chance, if a machine with a crowded heap crashes often, since overruns there are often one bit from an object
- if the bit really is stuck, but a null, freed or mistyped pointer from a bug happens to have a repair at it. Whether the bit went to 0 or to 1 isn't looked at
- if several machines share an id, since they count as one

A failing machine's crashes can stay among the bugs, unless they're probable hardware or you give the bit:
- if its pointers look flipped at fewer than three instructions in this run, however often it crashed. A flip that lands on a freed or mistyped object doesn't count toward the three, and nor does one in the code, or at an instruction that isn't an access site
- if they come from a second bad bit, since at most one is found for a machine
- if they have a widespread value, as when a bug or other machines have the same bit, or if the code looks patched. Those don't count toward the three either, and giving the bit doesn't move them

## What's proved
The proofs are about what the program works out. Reading the files' fields, passing on the options and printing the answers are only tested. Below, code is *intact* if no dumped word of it has changed. A page that wasn't dumped is taken to be as it was loaded.

For any dump and image:
- A dumped word of code is counted as changed exactly when it differs from the shipped word with its fixup applied, at any load address. No word is counted twice.
- The faulting instruction is the word at the program counter, as it was dumped, or from the image with its fixup if its page wasn't. If it's unchanged, its fault is called impossible exactly when MACHINE.md rules that fault out.
- A pointer is examined exactly when the instruction that was shipped there would fault on it, whatever has happened to the code and whichever fault was recorded. It's that instruction's base register, and its expected type is the one that the image gives for that offset. It's counted as a bad value unless it's *good*: the start of a live object, of the expected type if there is one.
- The shipped instruction is said to fault exactly when MACHINE.md says that it would, with the dump's registers and heap. The same goes for whether each of its pointer's repairs would let it run.
- A pointer is called good, mistyped, inside an object, freed, null, poisoned, near, in the code or far exactly when it is, going by every object in the heap and where the image was loaded. The object that it's called near is the one with the nearest byte, or the lower on a tie. A heap is accepted exactly when its objects are in order, aren't empty and don't overlap.
- Every repair changes exactly one bit, which is the one that it names. That a repair of code turns the dumped word back into the loaded one is only tested.
- Each repair of a pointer turns its dumped value into the start of a live object of the expected type. No such repair of a bad pointer is missed. Where the image gives no type, a pointer gets no repairs.
- A dump's evidence is gathered unless it has another build, a base where the image can't be loaded, or a page or a type that the image doesn't.

For any batch of dumps:
- The count for each bad value is the number of different machines that have it, whatever the order of the dumps. A value is *widespread* exactly when that count is at least `--many`, except that a wrong bit in different pointers may be chance. So it also has to meet one of two rules: [NOTES.md](NOTES.md)'s quarter rule at one instruction, or the batch rule over all of them. Likewise, a word at different offsets also has to meet the word rule.
- Each dump is given one verdict to print, which is that of the first row that fits in the table above.
- So a dump with a widespread value is always probable software. That includes every dump that counted for a bit which meets the batch rule, or for a word which meets the word rule. A batch from just one machine never has a widespread value.
- The quarter rule holds nothing back at an instruction whose pointers have at most four different wrong bits, however common each is.
- Probable hardware always comes with a repair of the faulting instruction or its pointer, which would have let the shipped instruction run without a fault. Possible hardware always comes with a one-bit repair or an impossible fault.
- A crash with a flip in the faulting instruction, in a pointer far from any object, or in both, drops to possible hardware if the program would have crashed there anyway. The bug that's left is then a competing explanation. That's proved for a dump with no widespread value, and no word of code with several wrong bits.
- With intact code and a fault that isn't impossible, a null, poisoned, freed or mistyped pointer is probable software, and so is one in the program's code.
- With intact code, a fault is called impossible exactly when MACHINE.md rules it out, even if the program counter is outside the image. That crash is probable or possible hardware, unless it has a widespread value.
- Every verdict has a competing explanation from the other side, hardware or software.

For `triage`, with any `--stuck` bits, once the copies have been dropped:
- Each crash keeps the verdict that a scan gives it, and is put in the bug, or under the machine, that the rules in [NOTES.md](NOTES.md) call for. A machine's stuck bits are those that were given for it, and the one that the rules find, if any.
- No crash is set aside if it has a widespread value, or patched code as in the table's third row.
- A crash is set aside only if some repair of the faulting instruction or its pointer would have let the shipped instruction run. Unless the crash is probable hardware, undoing one of its machine's stuck bits, given or found, would have.
- A bit that meets the batch rule is never found stuck. Giving it sets no crash aside, though it's still listed as one of that machine's stuck bits.
- Giving more bits changes no verdict, moves no other machine's crash, and never sends a crash back among the bugs, or to another bug. The order of the given bits, and any repeats, change no crash's place.
- Each crash is in exactly one entry, and the entries' crashes add up to the batch. Each entry's count of different machines is right, and the entries are in the order that NOTES.md gives.
- A crash's verdict and its place are the same whatever the order of the dumps, and however often any is repeated. That the printed text is the same is only tested.
- Every crash has a software explanation other than a widespread value, so a bug always has a cause to show.

And:
- No file is accepted unless it starts with the right letters and ends with a matching checksum. That damage spoils the checksum is only tested.
- Decoding and encoding an instruction undo each other, and a word is illegal exactly when MACHINE.md says so.
- No file can make the decoders, the gathering of evidence or the choice of a verdict panic, short of running out of memory. That doesn't cover counting the machines, the rest of a triage or writing the reports.
- Neither `scan` nor `triage` changes a file.
- The program exits with 0 or 1 only after the system has confirmed that all that it printed to standard output was written.

## What's only tested
- That each field of a file is read as MACHINE.md lays it out, that a good file is accepted, and that one with a flipped bit or a missing end is refused. A damaged file of over 16 MB is refused without being loaded, unless it comes through a pipe.
- Finding a batch's files, keeping each one's name with its evidence, and going on past one that's refused.
- Which explanations are listed, beyond what's proved above.
- The text that's printed, including the names of the verdicts, the disassembly, the totals, and which repairs and widespread values are shown in what order, and the command line and which exit code it gives, including 101 for lost output.
- In `triage`: reading `--stuck`, finding the copies and the name that's kept, which cause and which dumps are shown, when a hook is skipped as the cause, the counts of verdicts, the cut at `--top` and the printed totals.
- That the causes which `sample` plants are found from its files.

Whole scans of drawn batches are also compared with a plain model, src/model.tests, from their files to the verdicts, repairs, changed words, widespread values and totals that they print. The draws reach every row of the table, each kind of bad value, and both sides of the quarter rule, the batch rule and the word rule. The whole output of `triage` is compared with src/triage_model.tests, on batches with copies and failing machines, each in two orders, with and without given bits. That model works out the cause of a fault that the shipped instruction raised, and takes any other from the report that `scan` prints.

On four cores, with the files cached, a scan of 10,000 dumps (2.6 GB) took 0.11 s and 13 MB of memory. It holds the image, one dump for each core, and every changed word that it finds, at about 60 bytes each. So 51 MB of dumps whose code was all garbage took 0.8 GB. A word with one wrong bit is counted in three ways, so as many of those, all different, took 2.1 GB and 16 s. `triage` also hashes each dump, and took 1.2 s and 22 MB for 20,000 of them (2.7 GB).
