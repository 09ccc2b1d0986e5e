# Carcass Yield and Cost Book

An HTTP service where butchers record how carcasses become cuts, managers approve excess loss, and
each carcass's cost is shared out by sale value to the exact cent.
