import codec
import ./projector { Projector }
import ./samples { figure }

test "a frame's bytes are as the standard lays them out" {
  quick = Projector { budget: 9, max_step: 1000, corner_dwell: 0, jump_dwell: 0 }
  dot = figure([(-2, 258)], colors.rgb(0x11, 0x22, 0x33))
  bytes = section(tracing.trace([dot], quick, 0) else panic("a dot fits"), 2, 3)

  expect bytes[..4] == "ILDA".bytes and codec.hex(bytes[4..8]) == "00000005"
  expect codec.hex(bytes[24..32]) == "0005000200030000"
  expect bytes[32..].chunks(8).map(point => codec.hex(point)).join(" ")
    == "0000000040000000 fffe010240000000 fffe010200332211 fffe010240000000 00000000c0000000"
}

expect codec.hex(ending(3)[24..]) == "0000000000030000"
