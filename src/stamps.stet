// A stamp stands for all that a supervisor sees in a parcel's tracing, so that a ruling can say
// what it was made on. It's a hash, so nothing has to be kept up to date when an account is saved.
import codec
import json
import sha256 { Sha256 }
import ./gathering { ParcelEvidence }

pub fn stamp_of(evidence: ParcelEvidence) -> Text {
  parcel = evidence.reported
  var hash = Sha256()
  hash.add(json.encode([parcel.id, parcel.size]))

  // Leaving out a 0 keeps the stamps that were given before there were tolerances.
  if parcel.tolerance > 0 { hash.add(json.encode(parcel.tolerance)) }
  hash.add(json.encode(evidence.interviewed.keys().sorted()))
  hash.add(json.encode(evidence.history))

  // A first interview may make a ruling lapse, and so take its household out of the evidence.
  if parcel.ruled is some(ruled) { hash.add(json.encode(ruled.ids)) }
  for statement in parcel.statements { hash.add(json.encode(statement)) }
  codec.hex(hash.digest())
}
