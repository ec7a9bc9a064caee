// Divides land among claims that may add up to more than there is.

// Gives each claim the land that's surely its own, which is what would be left for it if all the
// others were met first. Nobody knows whose the rest is, so it's given to none of them.
pub fn sure_shares(available: Size, claims: [Size]) -> List<Size> {
  claim result.size == claims.size
  claim every at, claimed in claims { result[at] == sure_share(available, claimed, claims.sum()) }

  // No land is made up, and none is held back if there's enough.
  claim result.sum() <= available
  claim if claims.sum() <= available { result == claims }

  shortfall = max(0, claims.sum() - available)
  var shares = List<Size>()
  for at, claimed in claims {
    invariant shares.sum() <= max(0, claims[..at].sum() - shortfall)

    shares.push(max(0, claimed - shortfall))
  }

  shares
}

// `total` is the sum of all the claims, this one included.
pub spec fn sure_share(available: Int, claimed: Int, total: Int) -> Int {
  max(0, min(claimed, available - (total - claimed)))
}

expect sure_shares(1000, [600, 300]) == [600, 300]
expect sure_shares(1000, [700, 500]) == [500, 300]
expect sure_shares(1000, [1500]) == [1000]
expect sure_shares(1000, [1000, 1000]) == [0, 0]
expect sure_shares(0, [5]) == [0]
expect sure_shares(1000, []).is_empty()
