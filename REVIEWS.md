# Reviews

## 2027-01-08, at 86f0edb
No bug found.

### What was tried
All of it was on the built program, with files from `sample` or from a separate writer of MACHINE.md's formats.
- 2,000 drawn batches against a separate model of the rules: `scan`'s verdicts and pointer repairs, and the whole of `triage`'s output, with and without `--stuck`, in shuffled order. They included the edges of null and near, fixups that wrap, copies, found bits and the batch rule. The model took each crash's cause from `scan`'s report.
- One dump cut at every length and flipped at every byte, and 20,000 dumps and 1,500 images with spoiled fields but good checksums.
- Odd names, some not UTF-8; links, subfolders, pipes and sockets; a folder named several ways; a dump replaced during runs; `scan` piped into `triage`; and output to a full disk.
- 19 spellings of `--stuck`, and the edges of `--many`, `--top` and `--names`.
- A 4 GB image with a 4 GB dump, which took 16 s and 8 GB. These took a second or less: 3 million objects, 100,000 crashes on one machine, 100,000 bugs with 40,000 given bits, and 30,000 folders.

### For the owner to decide
Each of these was seen, and follows README.md and NOTES.md. The instruction in each is `load r1, [r2+8]`, at an access site.

1. **Should a given bit set a crash aside when undoing that bit wouldn't have saved it?** Machine 5 has r2 = 0x40000600, a freed object. There are live objects of the right type at 0x40000400 (4 bytes) and 0x40000200 (64 bytes). `--stuck 0000000000000005:9` sets this use after free aside, and no bug is listed. Yet with bit 9 undone the load still faults. Only bit 10, which nobody called stuck, would let it run. A found bit 9 wouldn't hide it. This is NOTES.md's second open question.
2. **Should `--stuck` set aside every crash that its ticket says, or at least say when it doesn't?** The ticket excepts only patched code. These also stay among the bugs, with no warning, which is NOTES.md's first open question:
   - A crash with a widespread value, even one that's widespread by chance. In `sample --dumps 20000`, with the true bit given for each of the 1,539 flipped pointers, 37 stay. None does with `--many 8`. Three machines that each have bit 9 given, and crash on it at one instruction, also stay, as a bug of 3 machines.
   - A crash that no repair would have saved, such as r2 = 0x40000200 with only a 4-byte object at 0x40000000.
3. **Should a heading call a bit stuck when the same run blames it on a bug?** Ten machines have bit 9 wrong at different instructions, and it's given for each. Machine 5 also has a crash from a flip of bit 26. The output has both `bug in bit 9 of pointers: 10 machines, 10 crashes` and `machine 0000000000000005: 1 crash, bit 9 stuck`. The ticket asks for that heading, but rule 8 says that such a bit is never blamed on hardware.
4. **Should a stuck bit take crashes that look like everyday bugs?** Giving bit 30 sets a plain null pointer aside, if an object of the right type is at 0x40000000. Giving bit 9 took one machine's crash out of a use after free that 20 machines had at one instruction. With nothing given, a pointer just past a 64-byte object, at three instructions on each of two machines, gives `bit 6 stuck` on both and no bug.
5. **Should a changed instruction be checked against the recorded fault?** A load whose `r1` flipped to `r3`, with a good pointer and a recorded trap, is probable hardware with no `conflict` line. Neither the shipped word nor the flipped one can trap, so the flip that's blamed didn't cause that crash.

### Blemishes
- `scan`'s totals have thousands commas except in the last count, as in `13,818 dumps: …; 6182 more refused`.
- A link that leads out of its folder is refused, as NOTES.md says, but with advice to edit package.stet, which a user of the built program doesn't have.
