# The Wren machine
Wren is the invented machine whose crashes this program examines.

It's little-endian, with sixteen registers, r0 to r15. A register, an address and an instruction are each one 32-bit word, and arithmetic on addresses wraps. A page is 4,096 bytes.

## Instructions
    bits 31-24   23-20   19-16   15-0
         opcode  a       b       n

| Opcode | Written | What it does | n |
|-|-|-|-|
| 0x11 | `add ra, rb, n` | ra = rb + n | signed |
| 0x12 | `high ra, n` | ra = n << 16 | unsigned |
| 0x13 | `low ra, n` | sets the low half of ra to n | unsigned |
| 0x20 | `load ra, [rb+n]` | reads the word at rb + n | signed |
| 0x21 | `store ra, [rb+n]` | writes the word at rb + n | signed |
| 0x22 | `call [rb+n]` | calls the address that's stored at rb + n | signed |
| 0x30 | `branch ra, n` | moves n instructions on, unless ra is 0 | signed |
| 0x31 | `jump rb` | goes to the address in rb | |
| 0x3f | `trap n` | stops the program, because its check number n failed | unsigned |

A word is illegal if it has any other opcode, or if a field that its instruction doesn't use isn't 0.

## Loading
An *image* is the shipped code of one build. The loader copies it to a *base* address, which is a multiple of the page size and differs from run to run. An *offset* counts bytes from the image's start.

Then the loader applies the image's *fixups*. Each names a word and a target offset, and puts the address base + target into that word. A word has at most one fixup.

| Kind | The word becomes |
|-|-|
| 0, whole | the address |
| 1, high | its own top half, followed by the top half of the address |
| 2, low | its own top half, followed by the bottom half of the address |

An image also lists *access sites*. Each says that the base register of the load, store or call at some offset should point to the start of an object of some type.

## The heap
The allocator keeps a table of objects, each with an address, a size, a type, and whether it's live or has been freed. Objects aren't empty, and don't overlap. The allocator fills new and freed memory with the *poison* word 0xdeadbeef.

## Faults
| Kind | Raised when |
|-|-|
| 0, bad access | A load, store or call names a word that's misaligned, or isn't within a live object or the image. At an access site it's also raised unless the base register points to the start of a live object of the site's type. The fault records the word's address. If the program counter isn't at a word of the image, it records that. |
| 1, illegal instruction | The word at the program counter is illegal. |
| 2, trap | The instruction is a `trap`. |

## Files
A file is four letters that say its kind, then its fields, and then the CRC-32 (as in gzip) of all that came before. A field is a u32 unless it says otherwise. A list is a count and then that many entries. Lists other than the type names are in strictly rising order of each entry's first field.

An image starts with `WIMG`:

| Field | Holds |
|-|-|
| build | a u64 that identifies the build |
| type names | a list of: size, and that many bytes of UTF-8. A type's id is its position, from 0 |
| pages | a list of: 4,096 bytes |
| fixups | a list of: offset, kind, target |
| access sites | a list of: offset, type id (u16) |

The offset of a fixup or a site is that of a word in the image.

A dump starts with `WDMP`:

| Field | Holds |
|-|-|
| build | the image's u64 |
| machine | a u64 that identifies the machine |
| base | where the image was loaded |
| fault | its kind, and then an address if it's a bad access |
| pc | the address of the faulting instruction |
| registers | r0 to r15, as they were before that instruction |
| objects | a list of: address, size, type id (u16), state (u16: 0 freed, 1 live) |
| code pages | a list of: the page's number in the image, and its 4,096 bytes from memory. Any page may be left out |
