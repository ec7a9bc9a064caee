// A slow model of when a ruling stands, written from README.md. Each ruling
// keeps a copy of the whole parcel as it was. It shares only types with the program.
import ./land { HouseholdId, Statement }
import ./model { by_terms, everyone }
import ./verdicts { Verdict }

// `said` has a statement for every household, at the index of its id.
pub data Scene { size: Int, said: List<Statement>, interviewed: List<HouseholdId> = [] }

pub data Entry { verdict: Verdict, then: Scene, ended: Text? = none }

pub data Docket { now: Scene, entries: List<Entry> = [] }

fn is_same_matter(first: Verdict, second: Verdict) -> Bool {
  match (first, second) {
    (:owners(_), :owners(_)) => true
    (:letting(a), :letting(b)) => a.landlord == b.landlord and a.tenant == b.tenant
    else => false
  }
}

pub fn Docket.rule(edit self, verdict: Verdict) {
  for edit entry in @entries {
    if entry.ended is none and is_same_matter(entry.verdict, verdict) { entry.ended = "replaced" }
  }

  @entries.push(Entry { verdict, then: @now })
}

// Returns false if it had already ended.
pub fn Docket.withdraw(edit self, at: Size) -> Bool {
  if @entries[at].ended is not none { return false }
  @entries[at].ended = "withdrawn"
  true
}

fn is_interviewed_alike(then: Scene, now: Scene, who: HouseholdId) -> Bool {
  then.interviewed.has(who) == now.interviewed.has(who)
}

pub fn Docket.status(self, entry: Entry) -> Text {
  if entry.ended is some(ending) { return ending }

  then = entry.then
  stands = match entry.verdict {
    :owners(shares) => shares.all(share => is_interviewed_alike(then, @now, share.household))
      and then.size == @now.size
      and everyone().all(who => then.said[who].owned == @now.said[who].owned)
    :letting(ruled) => {
      (from, to) = (ruled.landlord, ruled.tenant)
      [from, to].all(who => is_interviewed_alike(then, @now, who))
        and by_terms(then.said[from].let_out, to) == by_terms(@now.said[from].let_out, to)
        and by_terms(then.said[to].taken_in, from) == by_terms(@now.said[to].taken_in, from)
    }
  }

  if stands { "standing" } else { "lapsed" }
}

pub fn Docket.standing(self) -> List<Verdict> {
  @entries.filter(entry => @status(entry) == "standing").map(entry => entry.verdict)
}

// Those whom the verdicts name, and whose accounts the supervisor can't have seen in the tracing.
pub fn Docket.unseen(self, verdicts: [Verdict]) -> List<HouseholdId> {
  everyone().filter(who => {
    verdicts.any(verdict => names(verdict, who))
      and @now.interviewed.has(who)
      and @now.said[who] == Statement { household: who }
      and @now.said.all(said => (said.taken_in + said.let_out).all(deal => deal.household != who))
      and not @standing().any(verdict => names(verdict, who))
  })
}

fn names(verdict: Verdict, who: HouseholdId) -> Bool {
  match verdict {
    :owners(shares) => shares.any(share => share.household == who)
    :letting(ruled) => who == ruled.landlord or who == ruled.tenant
  }
}
