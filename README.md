# Monthly Usage Meter
A TCP server that turns start, resize and stop reports into monthly statements.
