// The files that this program keeps in a project's folder: ledger.json and the bundles in issued/.
//
// A bundle is staged, then the ledger is saved, and then the bundle is published. Saving the ledger
// is what issues it. If a run stops before that, the next one discards what was staged, and if it
// stops after, the next one publishes it.
import codec
import io
import json
import sha256
import ./ledger { Ledger }
import ./listed_files { path_in }
import ./refused { Refused }
import ./reviews
import ./transmittal { Item, Transmittal }

// A ledger that's been lost or restored from an old backup is refused, since it would send
// revisions again, under numbers that are taken.
pub fn load(folder: Path) -> Ledger {
  book = read_ledger(folder)
  if bundles_in("{folder}/issued").last() is some(latest) and latest > book.covers.size {
    fail Refused {
      problems: [
        "{transmittal.name(latest)} was issued, but isn't in ledger.json: restore the latest ledger",
      ],
    }
  }

  book
}

fn read_ledger(folder: Path) -> Ledger {
  saved = io.read("{folder}/ledger.json") catch io.Error { reason: :missing, .. } {
    return Ledger.new()
  }

  json.decode_saved<Ledger>(saved) catch e {
    fail Refused { problems: ["ledger.json is damaged: {e}"] }
  }
}

pub fn save(folder: Path, book: Ledger) {
  io.save("{folder}/ledger.json", json.pretty(json.encode(book)))
}

pub fn stage(folder: Path, issued: Transmittal, cover: Str) {
  bundle: Path = "{folder}/.staging/{transmittal.name(issued.number)}"
  io.remove_tree(bundle)
  io.make_folders(bundle)
  io.save("{bundle}/cover.html", cover, durable: false)
  io.save("{bundle}/review.csv", reviews.blank_sheet(issued), durable: false)
  for item in issued.items { copy_item(item, folder, bundle) }
  io.sync_tree(bundle)
}

// The copy has to be the very file that the cover sheet describes.
fn copy_item(item: Item, folder: Path, bundle: Path) {
  target = "files/{item.file}"
  io.make_folders(path_in(bundle, target.cut_last('/').0), durable: false)

  source = io.open(path_in(folder, item.file))
  var hash = sha256.Sha256.new()
  io.save_with(path_in(bundle, target), durable: false, add => source.read_with(chunk => {
    hash.add(chunk)
    add(chunk)
  }))

  if codec.hex(hash.digest()) != item.sha256 {
    fail Refused { problems: ["{item.file} changed during the run, so run it again"] }
  }
}

// Moves each staged bundle that the saved ledger has into issued/, and returns their names.
pub fn publish(folder: Path, book: Ledger) -> List<Text> {
  staging: Path = "{folder}/.staging"
  var published = List<Text>()
  for number in bundles_in(staging) {
    if number > book.covers.size { continue }
    name = transmittal.name(number)
    io.make_folders("{folder}/issued")
    io.rename_new("{staging}/{name}", "{folder}/issued/{name}")
    published.push(name)
  }

  io.remove_tree(staging)
  published
}

// Warns of each cover sheet that isn't in issued/ as the ledger has it.
pub fn check_covers(folder: Path, book: Ledger, edit warnings: List<Text>) {
  staged = bundles_in("{folder}/.staging")
  for at, cover in book.covers {
    name = transmittal.name(at + 1)
    path: Path = "{folder}/issued/{name}/cover.html"
    if staged.has(at + 1) {
      warnings.push("the run that issued {name} was cut short, and the next run will finish it")
    } else if damage_to(path, cover) is some(damage) {
      warnings.push("issued/{name}/cover.html {damage}: the command `cover` prints the original")
    }
  }
}

// This doesn't fail, since the run may have issued a bundle that it has yet to announce.
fn damage_to(path: Path, cover: Str) -> Text? {
  is_intact = (io.exists(path) and io.read(path) == cover.bytes) catch e {
    return "can't be read ({e.reason})"
  }

  if is_intact { none } else { "was changed or removed" }
}

fn bundles_in(parent: Path) -> List<Int> {
  names = io.list_names(parent) catch io.Error { reason: :missing, .. } { return [] }
  names.filter_map(name => transmittal.number_of(name)).sorted()
}
