// The files that this program keeps in a project's folder.
import io
import json
import ./ledger { Ledger }
import ./scan { Refused }

pub fn load(folder: Path) -> Ledger {
  saved = io.read("{folder}/ledger.json") catch io.Error { reason: :missing, .. } {
    return Ledger.new()
  }

  json.decode_saved<Ledger>(saved) catch e {
    fail Refused { problems: ["ledger.json is damaged: {e}"] }
  }
}
