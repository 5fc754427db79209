// The uploads that are under way, and the quotas that they count toward.
part of state

// An upload that's been let in, and has neither become a file nor been given up.
pub data Upload { owner: Text, size: Size }

pub data UploadIndexes { owner: store.Index<Text> }

pub UploadIndexes is store.Indexes<Text, Upload> {
  fn add_keys(edit self, _id: Text, upload: Upload) { @owner.add_amount(upload.owner, upload.size) }
}

// No upload outlasts a restart, so these aren't saved.
pub type Uploads = store.Table<Text, Upload, store.Unsaved, UploadIndexes>

// Counts an upload toward its member's quotas, and fails if it would pass either.
pub fn State.admit_upload(edit self, id: Str, owner: Str, size: Size, quota: Quota) {
  count = @files.count_by(it => it.owner, owner) + @uploads.count_by(it => it.owner, owner)
  bytes = @files.sum_by(it => it.owner, owner) + @uploads.sum_by(it => it.owner, owner)
  if count >= quota.files or size > quota.bytes - bytes {
    fail error.conflict("this file would take you past your quota", code: "over_quota")
  }

  @uploads.insert(id, Upload { owner, size })
}
