# The sprayer's pressure filter: a Butterworth low-pass at 1% of the sample rate.
#
#   int32_t acc = 15*x + 31*x1 + 15*x2 + 31313*y1 - 14991*y2;
#   int16_t y = (acc + 8192) >> 14;
word 16
fraction 14
accumulator 32
x0 add 15
x1 add 31
x2 add 15
y1 add 31313
y2 subtract 14991
rounding nearest
overflow wrap
