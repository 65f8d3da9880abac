import system { FakeDisk }

with Fs, Disk, FileInfo, FileControl = FakeDisk.new()

fn is_kept(edit file: SaveFile, the_match: Match) -> Bool {
  file.keep(the_match) catch _ { return false }
  true
}

test "a save that fails at any step leaves the file as it was" {
  var the_match = Match(1, :fool, 1), file = SaveFile.open("g")
  if each(true, false) { file.keep(the_match) }
  before = Fs.files.get("g")
  _ = the_match.respond("draw")

  step = each(0..10)
  Fs.failing_changes = [step]
  was_kept = is_kept(edit file, the_match)
  expect Fs.files.get("g") == if was_kept { saves.encode(the_match) } else { before }
  expect not (step == 0 and was_kept) and (step < 9 or was_kept)
}
