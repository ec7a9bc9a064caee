// Sets each landlord's word on a parcel beside the tenant's.
import json { Json }
import ./land { Deal, HouseholdId, Statement }

// How much one side says is let. It's all zeros if that side doesn't mention the letting.
pub data Version is Json { lease: Size = 0, sharecrop: Size = 0 }

fn Version.add(edit self, deal: Deal) {
  match deal.terms {
    :lease => @lease += deal.area
    :sharecrop => @sharecrop += deal.area
  }
}

// All that one household lets to another in one parcel.
pub data Letting {
  landlord: HouseholdId,
  tenant: HouseholdId,
  landlord_says: Version = Version {},
  tenant_says: Version = Version {},
}

pub fn Letting.is_agreed(self) -> Bool { @landlord_says == @tenant_says }

// The larger of the two figures, since the tenant may be working that much.
pub fn Letting.area(self) -> Int {
  claim result == @landlord_says.lease + @landlord_says.sharecrop
    or result == @tenant_says.lease + @tenant_says.sharecrop

  max(@landlord_says.lease + @landlord_says.sharecrop, @tenant_says.lease + @tenant_says.sharecrop)
}

// Returns each letting that either side mentions, once, in order of landlord and then tenant.
pub fn pair_up(statements: [Statement]) -> List<Letting> {
  var lettings = Map<(HouseholdId, HouseholdId), Letting>()
  for statement in statements {
    for deal in statement.let_out {
      (landlord, tenant) = (statement.household, deal.household)
      edit letting = lettings.get_or_insert((landlord, tenant), Letting { landlord, tenant })
      letting.landlord_says.add(deal)
    }

    for deal in statement.taken_in {
      (landlord, tenant) = (deal.household, statement.household)
      edit letting = lettings.get_or_insert((landlord, tenant), Letting { landlord, tenant })
      letting.tenant_says.add(deal)
    }
  }

  lettings.values().sorted_by(letting => (letting.landlord, letting.tenant))
}
