// A stamp stands for all that a supervisor sees in a parcel's tracing, so that a ruling can say
// what it was made on. It's a hash, so nothing has to be kept up to date when an account is saved.
import codec
import json
import sha256 { Sha256 }
import ./gathering { Evidence }

// Takes the evidence on just one parcel.
pub fn stamp_of(evidence: Evidence) -> Text {
  [parcel] = evidence.parcels else panic("a stamp is for one parcel")
  var hash = Sha256()
  hash.add(json.encode([parcel.id, parcel.size]))
  hash.add(json.encode(evidence.interviewed.keys().sorted()))
  for statement in parcel.statements { hash.add(json.encode(statement)) }
  codec.hex(hash.digest())
}
