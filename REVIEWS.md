# Reviews

## 2027-01-08, at 86f0edb
No bug found.

### What was tried
All of it was on the built program, with files from `sample` or from a separate writer of MACHINE.md's formats.
- 2,000 drawn batches against a separate model of the rules: `scan`'s verdicts and pointer repairs, and the whole of `triage`'s output, with and without `--stuck`, in shuffled order. They included the edges of null and near, fixups that wrap, copies, found bits and the batch rule. The model took each crash's cause from `scan`'s report.
- One dump cut at every length and flipped at every byte, and 20,000 dumps and 1,500 images with spoiled fields but good checksums.
- Odd names, some not UTF-8; links, subfolders, pipes and sockets; a folder named several ways; a dump replaced during runs; `scan` piped into `triage`; and output to a full disk.
- 19 spellings of `--stuck`, and the edges of `--many`, `--top` and `--names`.
- A 4 GB image with a 4 GB dump, which took 16 s and 8 GB. These took a second or less: 3 million objects, 100,000 crashes on one machine, 100,000 bugs with 40,000 given bits, and 30,000 folders.

### For the owner to decide
Each of these was seen, and follows README.md and NOTES.md. The instruction in each is `load r1, [r2+8]`, at an access site.

1. **Should a given bit set a crash aside when undoing that bit wouldn't have saved it?** Machine 5 has r2 = 0x40000600, a freed object. There are live objects of the right type at 0x40000400 (4 bytes) and 0x40000200 (64 bytes). `--stuck 0000000000000005:9` sets this use after free aside, and no bug is listed. Yet with bit 9 undone the load still faults. Only bit 10, which nobody called stuck, would let it run. A found bit 9 wouldn't hide it. This is NOTES.md's second open question.
2. **Should `--stuck` set aside every crash that its ticket says, or at least say when it doesn't?** The ticket excepts only patched code. These also stay among the bugs, with no warning, which is NOTES.md's first open question:
   - A crash with a widespread value, even one that's widespread by chance. In `sample --dumps 20000`, with the true bit given for each of the 1,539 flipped pointers, 37 stay. None does with `--many 8`. Three machines that each have bit 9 given, and crash on it at one instruction, also stay, as a bug of 3 machines.
   - A crash that no repair would have saved, such as r2 = 0x40000200 with only a 4-byte object at 0x40000000.
3. **Should a heading call a bit stuck when the same run blames it on a bug?** Ten machines have bit 9 wrong at different instructions, and it's given for each. Machine 5 also has a crash from a flip of bit 26. The output has both `bug in bit 9 of pointers: 10 machines, 10 crashes` and `machine 0000000000000005: 1 crash, bit 9 stuck`. The ticket asks for that heading, but rule 8 says that such a bit is never blamed on hardware.
4. **Should a stuck bit take crashes that look like everyday bugs?** Giving bit 30 sets a plain null pointer aside, if an object of the right type is at 0x40000000. Giving bit 9 took one machine's crash out of a use after free that 20 machines had at one instruction. With nothing given, a pointer just past a 64-byte object, at three instructions on each of two machines, gives `bit 6 stuck` on both and no bug.
5. **Should a changed instruction be checked against the recorded fault?** A load whose `r1` flipped to `r3`, with a good pointer and a recorded trap, is probable hardware with no `conflict` line. Neither the shipped word nor the flipped one can trap, so the flip that's blamed didn't cause that crash.

### Blemishes
- `scan`'s totals have thousands commas except in the last count, as in `13,818 dumps: …; 6182 more refused`.
- A link that leads out of its folder is refused, as NOTES.md says, but with advice to edit package.stet, which a user of the built program doesn't have.

## 2027-01-08, at 10bcf60
One small bug, in an exit code. No verdict, repair or count was found wrong.

### Bug: a lost report exits with 1, not 101, if any dump was refused

    tmp/main sample --out demo
    head -c 5000 demo/01-flipped_pointer.dump > demo/cut.dump
    tmp/main scan demo/app.image demo > /dev/full; echo $?

- **The right answer** is 101, which README.md gives "if its output couldn't be written". Its 1 for a refused dump fits too, but a refusal doesn't stop the other dumps (NOTES.md's rule 7), so a caller takes 1 to mean that the report is whole. A nightly script has to accept 1, since one damaged upload causes it.
- **The program** exits with 1, just as it does when the whole report is written. Without cut.dump it exits with 101. Only a line on standard error, after the refusals, tells of the loss.
- `triage` does the same. So does `scan` when its file can't grow: under a limit on file size it left the first 2,048 bytes of a report, and exited with 1.

### What was tried
All of it was on the built program, and aimed at what the first review left out.
- 40,000 crashes from a separate emulator of MACHINE.md, which ran drawn programs until they faulted, with and without planted flips. Every line of each report above its explanations matched a separate model, including the disassembly. No value was widespread in these. Of 15,949 crashes with nothing planted, one was probable hardware, by a chance repair, and nine were possible hardware.
- Two failures at once: a refused dump with full, closed or cut-off output, or with a full or closed standard error. Also a nonblocking output pipe, a pipe that stalls for 40 s, one core, and memory running out.
- 30,000 files or links as arguments with only 32 descriptors, and 100,000 links, which took 6 s. Paths with `..` after a link, names that look like options or patterns, and an image through a pipe.
- `sample` into linked, nested, used and full places, and at the ends of `--seed` and `--pages`.
- Files on each side of 16 MB, whole, cut, padded and joined. An image with no pages, one with 65,536 types, and a type name that imitates a report's line.
- Batches of 100,000 with patterned ids and addresses, or 32 repairs for each pointer, and 10,000 with a zeroed page. None took over 3 s or 1 GB.
- README.md's figures for `sample --dumps 13000`, and for a bit that stands out by chance. Both hold.

### For the owner to decide
Each of these was seen, and follows README.md and NOTES.md. The numbers go on from the first review's, and the shipped instruction is again `load r1, [r2+8]` (0x20120008) at an access site.

6. **Should a hook that's far from the crash decide its verdict and cause?** With bit 26 flipped in the faulting load and a good pointer, a dump is probable hardware. Add one hooked word at offset 0xe10, and it's probable software, and listed as a bug. Likewise a null pointer on 20 machines that all have that hook gets the cause `a hook, a debugger or a stray write overwrote the code (20 of 20)`, and `triage` never mentions null. A tool that hooks every process would do this to all its users' crashes.
7. **Should one bad word of code at different offsets count as the same bad value?** 100 machines each fault on 0x24120008, each at another offset, as a stray write that sets one flag could cause. All 100 are probable hardware and set aside, and no bug is listed. SPEC.md flags "the same bad value appearing on many machines", but NOTES.md asks for the same offset, and the batch rule covers only pointers.
8. **Should all jumps out of the code be ranked as one bug?** Four machines stop at pc 0, at the poison word, at 0x77770000 and at one bit from the code. They're listed first, as one bug with `a bug overwrote the pointer (4 of 4)`, above a null pointer that three machines really share.
9. **Should a folder's skipped contents be mentioned?** A folder with nine dumps in a subfolder and one named A.DUMP gives `0 crashes` and exit code 0, just like a quiet night.

### Blemishes
- `near` names the object before the pointer even if the next is far nearer. 0x40000ffc, 4 bytes short of a live Tab, is `near a freed Font at 0x40000000`, which ended about 4,000 bytes earlier.
- If the first 8 changed words have several wrong bits and 9 later ones have one, the likeliest cause is `a bit flipped elsewhere in the code`, but none of those flips is shown.
- NOTES.md says that `sample` names each dump after its real cause. In `flipped_fixup`, the flip only spoils r3, which isn't used before the trap that the dump stops at.
