# Erase by the Block

A terminal puzzle about placing writes in a tiny drive that can only be erased by the block.
