// A survey that's made with no look, for the tests that have no disks.
pub fn forged_survey(take unrecorded_by_disk: Map<Text, Size>) -> Survey {
  Survey { unrecorded_by_disk }
}
