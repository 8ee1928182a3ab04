// Notices a save over an open file that keeps its size, which an `io.Appender` doesn't.
import crc
import file_details
import io
import system { FileTime }

// The checksum of what the file should hold, and its times when it was last known to hold that.
pub type Seal { checksum: u64, times: Times? }

// A save can put back the time that the file was modified, but not the time that it was changed.
data Times { modified: FileTime, changed: FileTime }

// The first check reads the file, to see that it has these contents.
pub fn Seal.of(contents: [u8]) -> Seal { Seal { checksum: crc.crc64(0, contents), times: none } }

// Fails with `changed` unless the file holds what it should. It's read only if its times have
// moved, which a `touch` or a new link does too.
pub fn Seal.check(edit self, file: io.File) {
  times = times_of(file)
  if @times == times { return }

  var checksum: u64 = 0
  file.read_with(piece => {
    checksum = crc.crc64(checksum, piece)
  }) catch io.Error { reason: :busy, .. } {
    fail file.error(:changed)  // It was cut meanwhile.
  }

  if checksum != @checksum { fail file.error(:changed) }

  // A save may have come behind that read, and then the next check has to read it again.
  @times = if times_of(file) == times { times } else { none }
}

// Call `check` just before adding to the file, and this just after. A save between them is missed.
pub fn Seal.extend(edit self, file: io.File, added: [u8]) {
  @checksum = crc.crc64(@checksum, added)
  if @times is none { return }
  @times = times_of(file) catch _ { none }  // The next check then reads the file.
}

fn times_of(file: io.File) -> Times {
  found = file_details.metadata_of(file)
  Times { modified: found.modified, changed: found.changed }
}
