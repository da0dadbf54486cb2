# The sprayer's pressure filter: a Butterworth low-pass at 1% of the sample rate.
#
#   int32_t acc = b0*x + b1*x1 + b2*x2 + 31313*y1 - 14991*y2;
#   int16_t y = (acc + 8192) >> 14;
word 16
fraction 14
accumulator 32
y1 add 31313
y2 subtract 14991
rounding nearest
overflow wrap
