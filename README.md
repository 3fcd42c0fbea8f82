# Voltage Along a Farm Fence

`fence` solves the voltage around a branching electric fence, and picks the repairs that restore the most paddocks.
