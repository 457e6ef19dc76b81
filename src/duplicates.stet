// Finds a file that's named twice, by any path or link. Its copies would all match themselves.
import cli
import io

// It's unknown if none was found, but some file couldn't be looked up.
pub type Duplicate = absent | found(first: Text, second: Text) | unknown(io.Error)

pub fn find(files: [cli.File]) -> Duplicate {
  var names = Map<(Int, Int), Text>(), duplicate = Duplicate.absent
  for file in files {
    looked_up = io.stat(file.path()) catch e {
      duplicate = :unknown(e)
      continue
    }

    stat = looked_up else continue  // Its reader will report that it's missing.
    identity = (stat.device, stat.inode)
    if names.get(identity) is some(first) { return :found(first, file.text()) }
    names[identity] = file.text()
  }

  duplicate
}
