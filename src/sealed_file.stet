// Adds to an open file, and notices a save over it that keeps its size, which an `io.Appender`
// doesn't.
import crc
import file_details
import io
import system { FileTime }

// The seal is the checksum of what the file should hold, and its times when it was last known to
// hold that.
pub type SealedFile { pub appender: io.Appender, checksum: u64, times: Times? }

// A save can put back the time that the file was modified, but not the time that it was changed.
data Times { modified: FileTime, changed: FileTime }

// The first `add` reads the file, to see that it has these contents by then.
pub fn SealedFile.new(take appender: io.Appender, contents: [u8]) -> SealedFile {
  SealedFile { appender, checksum: crc.crc64(0, contents), times: none }
}

// Fails with `changed`, and adds nothing, unless the file holds what it should. A save that comes
// during the write is missed.
pub fn SealedFile.add(edit self, bytes: [u8]) {
  @check()
  @appender.add(bytes)
  @checksum = crc.crc64(@checksum, bytes)
  if @times is none { return }
  @times = times_of(@appender.file) catch _ { none }  // The next check then reads the file.
}

// The file is read only if its times have moved, which a `touch` or a new link does too.
fn SealedFile.check(edit self) {
  file = @appender.file
  times = times_of(file)
  if @times == times { return }

  var checksum: u64 = 0
  file.read_with(piece => {
    checksum = crc.crc64(checksum, piece)
  }) catch io.Error { reason: :busy, .. } {
    fail file.error(:changed)  // It was cut meanwhile.
  }

  if checksum != @checksum { fail file.error(:changed) }

  // A save may have come behind that read, and then the next check has to read it again.
  @times = if times_of(file) == times { times } else { none }
}

fn times_of(file: io.File) -> Times {
  found = file_details.metadata_of(file)
  Times { modified: found.modified, changed: found.changed }
}
