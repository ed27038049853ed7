// Compares a source file with its copy, byte for byte.
import io

// A `beginning` is shorter than the source, and matches it as far as it goes.
pub type Likeness = identical | beginning | different

const piece_bytes = 128 * 1024

// The answer is exact, as long as neither file changes meanwhile.
pub fn likeness_of(source: io.File, replica: io.File) -> Likeness fails io.Error {
  claim never uses files except [files.read]
  claim every original: List<u8>, copied: List<u8> {
    if succeeds and io.holds(source.name, original) and io.holds(replica.name, copied) {
      (result == :identical) == (copied == original)
        and (result == :beginning)
          == (copied.size < original.size and copied == original[..copied.size])
    }
  }

  (source_size, replica_size) = (source.size(), replica.size())
  if replica_size > source_size { return :different }

  var at = 0
  while at < replica_size {
    invariant 0 <= at <= replica_size
    invariant every original: List<u8>, copied: List<u8> {
      if io.holds(source.name, original) and io.holds(replica.name, copied) {
        original.size == source_size
          and copied.size == replica_size
          and copied[..at] == original[..at]
      }
    }

    size = min(piece_bytes, replica_size - at)
    expected = source.read_exact(at, size) else fail source.error(:changed)
    found = replica.read_exact(at, size) else fail replica.error(:changed)
    if found != expected { return :different }
    at += size
  }

  if replica_size == source_size { :identical } else { :beginning }
}
