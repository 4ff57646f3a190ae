test "each instruction of MACHINE.md, worked by hand" {
  expect disassemble(0x1112_fffe) == "add r1, r2, -2"
  expect disassemble(0x1230_8040) == "high r3, 0x8040"
  expect disassemble(0x1330_0010) == "low r3, 0x0010"
  expect disassemble(0x201f_0008) == "load r1, [r15+8]"
  expect disassemble(0x21f2_8000) == "store r15, [r2-32768]"
  expect disassemble(0x2204_0000) == "call [r4+0]"
  expect disassemble(0x3050_fffd) == "branch r5, -3"
  expect disassemble(0x310e_0000) == "jump r14"
  expect disassemble(0x3f00_0007) == "trap 7"
}

test "an unknown opcode is illegal, and so is a bit in an unused field" {
  expect decode(each(0, 0xffff_ffff, 0x2312_0008)) is none
  expect decode(each(0x1231_0000, 0x2214_0000, 0x310e_0001, 0x3f10_0000)) is none
}

test "only loads, stores and calls touch memory" {
  operand = Operand { base: 2, displacement: -4 }
  expect decode(each(0x2012_fffc, 0x2112_fffc, 0x2202_fffc))?.operand() == operand
  expect (try decode(each(0x1112_fffc, 0x3102_0000, 0x3f00_0000))).operand() is none
}
