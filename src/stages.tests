// A row at any stage, with no evidence, for the tests that break a rule on purpose.
pub fn forged_copy(disk: Str, size: Size, stage: Stage) -> StoredCopy {
  StoredCopy { disk, size, stage }
}
