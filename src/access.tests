test "a disk with no attributes has no access lists"
    with Fs, Disk, FileInfo, FileControl = system.FakeDisk.new() {
  for name in ["image.bin", "image.map"] { Fs.files["app/{name}"] = [] }
  FileInfo.read_attributes.answer_next(:failed(:unsupported))
  expect file_mode(ImagePermissions.of(Source.open("app")), 0) == 0o644
}
