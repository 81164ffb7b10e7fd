// Lemmas that the proofs in drive.stet use.
part of drive

proof fn six_blocks(drive: Drive, f: fn(Block) -> Int) {
  claim drive.blocks.sum(f)
    == f(drive.blocks[0])
      + f(drive.blocks[1])
      + f(drive.blocks[2])
      + f(drive.blocks[3])
      + f(drive.blocks[4])
      + f(drive.blocks[5])
}

proof fn six_destinations(ids: [BlockId]) {
  claim ids.size
    == ids.count_of(0)
      + ids.count_of(1)
      + ids.count_of(2)
      + ids.count_of(3)
      + ids.count_of(4)
      + ids.count_of(5)
}
