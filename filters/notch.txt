# The poles of a notch at the pump's stroke rate, on a processor that shifts each product.
#
#   y = saturate16(input + ((372*y1 + 128) >> 8) - ((241*y2 + 128) >> 8));
word 16
fraction 8
x0 add 256 drop 8  # The input is added whole, so the sum still has no fraction bits.
y1 add 372 drop 8
y2 subtract 241 drop 8
rounding nearest
overflow saturate
