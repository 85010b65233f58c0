# A boot ROM's loader, which has other reserved bytes and counts delays in ticks.
marker 0x7e
end 0x7c
escape 0x7d
escape_by xor 0x20
delay_unit 10
checksum crc8
