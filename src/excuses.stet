// Decides whether a finding that the tolerance excuses is reported anyway.
import ./findings { Finding }
import ./ledger { Ledger }
import ./shortages { shortages_in }
import ./stakes { Stake }

// Leaves out the excused findings, unless that would leave unresolved land on no visit. A tenant
// who rounds up, and sublets it all in several pieces, may leave some in doubt between them.
pub fn to_report(traced: Ledger, take found: List<Finding>) -> List<Finding> {
  claim every finding in old found { finding.is_excused or result.has(finding) }

  if not found.any(finding => finding.is_excused) { return found }

  shortages = shortages_in(traced)
  var others = Stake {}
  for finding in found {
    if not finding.is_excused { others.add(finding, shortages) }
  }

  is_unexplained = others.leaves_unexplained(shortages)
  found.retain(finding => {
    not finding.is_excused or finding.losses.any(loss => {
      loss.area > 0
        and shortages.places.get(loss.household) is some(place)
        and is_unexplained[place]
    })
  })

  found
}
