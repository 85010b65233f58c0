# Notes

## Open questions about the spec
- **What are the loader's real numbers?** SPEC.md doesn't give the marker, the end byte, the checksum
  or the sizes of a length and a delay, so they were chosen here, along with the escapes: marker FF,
  end FE, escape FD, a length of one byte, a delay of two, and a checksum that brings the sum to 0.
  Compare them with the loader before a table goes on a device.
- **What is the loader's longest delay?** It's taken to be 65,535 ms, which is all that two bytes hold.

## Rules that must always hold
1. If I don't change a table's text, I get back exactly the bytes that I had.
2. The loader never takes anything in my payloads for a delay. It sees the delays that I wrote, and
   no others.
3. Every delay is between 1 ms and the loader's maximum.
4. The length written for a command is the length of its payload.
5. A saved table's checksum matches its bytes.
6. Nothing is saved while my text has an error, and I see each error under its line.
7. A failed save never leaves me with half a table, or costs me the text that I typed.
