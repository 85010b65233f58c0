# Some of the MIPI DCS commands that most small panels share.

command 0x01 SWRESET
command 0x11 SLPOUT
command 0x13 NORON
command 0x21 INVON
command 0x29 DISPON

command 0x2a CASET
  field start bytes 0-1
  field end   bytes 2-3

command 0x2b RASET
  field start bytes 0-1
  field end   bytes 2-3

command 0x36 MADCTL
  field flip_y  byte 0 bit 7
  field flip_x  byte 0 bit 6
  field swap_xy byte 0 bit 5
  field order   byte 0 bit 3  0=RGB 1=BGR

command 0x3a COLMOD
  field pixel byte 0 bits 2-0  3=12-bit 5=16-bit 6=18-bit

command 0x51 WRDISBV
  field brightness byte 0
