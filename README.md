# finish

Makes finish pictures from a race camera's columns, and reads times from an official's marks.

## The capture format
Numbers are unsigned and little-endian, and times are nanoseconds on the camera's clock.

| Part | Bytes |
|-|-|
| Header | `FINISH01`, the time of the gun (8), the pixels in a column (2) |
| Each column | the camera's counter (8), the timestamp (8), then red, green and blue (1 each) for each pixel from the top |

Counters and timestamps must rise. A counter that skips means that the camera dropped columns.
