# flipscreen
Examines crash dumps for signs of faulty memory, so that release managers can set those crashes apart from software bugs. It compares each dump's code with the shipped image, decodes the faulting instruction, and tests whether one flipped bit explains a bad pointer. The dumps come from an invented machine, which [MACHINE.md](MACHINE.md) describes.

## Running it
Build it with `stet build`, which writes tmp/main. Then make up some crashes, and scan them:

    tmp/main sample --out demo
    tmp/main scan demo/app.image demo

Each dump gets a report like this one, and a line of totals comes last.

    demo/01-flipped_pointer.dump: probable hardware
      machine    853b559647364cea
      fault      bad access to 0x4e2fd238, at pc 0x00b49b08
      decoded    load r1, [r2+8], at offset 0x00009b08
      pointer    r2 = 0x4e2fd230 is far from any object (expected: Timer)
      repair     flip bit 26 to get 0x4a2fd230 (a live Timer)
      code       0 words changed in 16 pages, allowing for fixups
      likeliest  hardware: a bit flipped in the pointer
      competing  software: a bug overwrote the pointer

`scan` takes an image, and then dumps or folders of .dump files. `--brief` prints only the verdicts. `--many N` sets how many machines have to share a bad value for software to be blamed, which is 3 by default. It exits with 1 if a dump was refused, and with 2 for a bad image or command line.

The first row that fits gives the verdict.

| What's found | Verdict |
|-|-|
| A bad value, or a wrong bit in one place, that many machines share | probable software |
| Changed code, with more than one bit wrong in at least half of the changed words | probable software |
| One wrong bit in the faulting instruction | probable hardware |
| A pointer far from any object, which one bit repairs | probable hardware |
| One wrong bit elsewhere in the code | possible hardware |
| A pointer near an object or in the middle of a live one, which one bit repairs | possible hardware |
| A fault that the instruction can't have raised | possible hardware |
| A null, poisoned, freed, mistyped or miscalculated pointer, a failed check, or running shipped data | probable software |
| Any other bad pointer, or a jump out of the code | inconclusive |

## What's proved
- A dumped word of code is counted as changed exactly when it differs from the shipped word with its fixup applied, at any load address.
- Every repair differs from its dumped value by exactly one bit, which is the one that it names.
- Given the expected type, each repair of a pointer leads to the start of a live object of that type, and no such repair of a bad pointer is missed.
- A dump that's been found to have a widespread value is probable software. Counting the machines is only tested.
- Probable hardware always comes with a repair of the faulting instruction or its pointer.
- With intact code, a pointer that's been found to be null, poisoned, freed or mistyped is probable software. Telling which it is, is only tested.
- Every verdict has a competing explanation from the other side, hardware or software.
- Decoding and encoding an instruction undo each other.
- No file can make the decoders, the gathering of evidence or its weighing panic, short of running out of memory.

## What's only tested
- The file formats, and that a file with a flipped bit or a missing end is refused.
- Finding the faulting instruction and its expected type, and whether it could have raised the fault.
- The reports and the command line, and that the causes which `sample` plants are found from its files.

On four cores, with the files cached, a scan of 10,000 dumps (2.6 GB) took 0.11 s and 13 MB of memory. It holds the image, one dump for each core, and every changed word that it finds.
