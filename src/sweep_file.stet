// Gets the bytes of a sweep from a file or a pipe. The header comes first, and limits how much more
// is read, since a file that was named by mistake may be larger than memory.
import io
import system
import ./sweep { Malformed, header_size, is_well_formed }

pub fn read(path: Path) -> List<u8> fails io.Error | Malformed {
  claim never uses files except [files.read]

  // It returns all that the file holds, and never calls a well-formed file malformed.
  claim every contents: List<u8> {
    if io.holds(path.display(), contents) {
      (if succeeds { result == contents })
        and (if fails Malformed(_) { not is_well_formed(contents) })
    }
  }

  claim if fails io.Error(_) {
    io.open failed _
      or io.Reader.fill failed _
      or io.File.size failed _
      or io.File.read_all failed _
  }

  file = io.open(path)
  var input = file.reader()
  _ = input.fill(header_size)
  bins = sweep.stated_bins(input.buffered())
  stated_size = header_size + 2 * Int(bins)

  // Only a regular file has a size. Unlike a Reader, read_all notices if it's being rewritten.
  if input.size() is not none {
    size = file.size()
    if size < header_size { fail Malformed.short_header }
    if size != stated_size { fail Malformed.wrong_size(bins, size - header_size) }
    return file.read_all()
  }

  var bytes = List<u8>()
  while input.fill(1) > 0 {
    invariant input.name == path.display() and input.end == system.no_limit
    invariant every contents: List<u8> {
      if io.holds(path.display(), contents) {
        input.position() == bytes.size and bytes.is_prefix_of(contents)
      }
    }

    bytes.extend(input.buffered())
    input.skip(input.buffered().size)
    if bytes.size > stated_size { fail Malformed.too_long(bins) }
  }

  bytes
}
