// Looks at the files that the document list names.
import codec
import io
import sha256
import ./document { Content, Document }

pub fn path_in(folder: Path, file: Str) -> Path {
  folder.inside(file) else panic("the document list only names files inside the folder")
}

pub fn content_of(folder: Path, name: Str) -> Content {
  if name.is_empty() { return :not_named }
  path = path_in(folder, name)
  file = io.open(path) catch io.Error { reason: :missing, .. } { return :missing }
  if file.size() == 0 { return :empty }

  var hash = sha256.Sha256.new()
  file.read_with(chunk => hash.add(chunk))
  :present(codec.hex(hash.digest()))
}

// Two paths can lead to one file, through a link or on a disk that ignores capitals. The checksum
// is compared too, since some network disks give all of their files the same identity.
pub fn sharing_problems(folder: Path, documents: Map<Text, Document>) -> List<Text> {
  var owners = Map<(Int, Int, Text), Text>(), problems = List<Text>()
  for number, listed in documents {
    :present(checksum) = listed.content else continue
    stat = io.open(path_in(folder, listed.file)).stat()
    owner = owners.get_or_insert((stat.device, stat.inode, checksum), number)
    if owner != number {
      problems.push("documents.csv: {number} has the same file as {owner}")
    }
  }

  problems
}
