# The scan file

The camera looks straight down on the finish line. Each *column* is the line at one instant, and
each *row* is one spot along the line, so a lane is a band of rows. A pixel is one byte of gray,
from 0 for black to 255 for white. Numbers are unsigned and big-endian.

| Bytes | Field |
|-|-|
| 4 | `FINS` |
| 1 | The version, which is 1 |
| 2 | The race number, from 1 |
| 2 | Columns per second, from 1,000 |
| 8 | Microseconds from the gun to the first column, up to a day |
| 2 | Rows in a column |
| 4 | Columns, from 1. Rows times columns is at most 2^28 |
| 1 | Lanes, from 1 |
| 5 for each lane | Its number (1 byte, from 1), its first row (2) and its count of rows (2, from 16) |
| packed | The background: one column, recorded when the line was empty |
| packed | The picture: every column in order of time, each from row 0 on |
| 4 | The CRC-32, as in gzip, of all the bytes before it |

Lanes are listed in the order of their rows. They can't overlap or share a number.

Pixels are packed in blocks. A block starts with two bytes, whose low 15 bits are a count of pixels,
from 1. If the top bit is set, one pixel follows, and is repeated that many times. Otherwise that
many pixels follow. A block may run on into the next column, but the background and the picture each
end exactly where a block does.
