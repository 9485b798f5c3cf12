// Which promise holds each spot, and which have a spot in each episode, by their places in the
// ledger. With these, no event has to go through every promise.
import ./account { Account }
import ./catalog { EpisodeKey, Spot }
import ./history
import ./rules { episode_of }

pub type Lineups {
  holders: Map<Spot, Size> = Map(),
  episodes: Map<EpisodeKey, Map<Text, Set<Size>>> = Map(),  // Then by sponsor.
}

pub fn Lineups.new() -> Lineups {
  claim every entry: Entry { not result.has(entry) }

  Lineups {}
}

// That sponsor's promise has a spot in that episode.
pub spec data Entry { episode: EpisodeKey, sponsor: Text, position: Size }

pub spec fn Lineups.has(self, entry: Entry) -> Bool {
  @episodes.get(entry.episode) is some(sponsors)
    and sponsors.get(entry.sponsor) is some(positions)
    and positions.has(entry.position)
}

pub spec fn Lineups.holder(self, spot: Spot) -> Size? { @holders.get(spot) }

pub fn Lineups.is_booked(self, spot: Spot) -> Bool {
  claim result == (@holder(spot) is not none)

  @holders.has(spot)
}

// Notes that the account at that position has booked the spot.
pub fn Lineups.add(edit self, spot: Spot, account: Account, position: Size) {
  spec added = Entry { episode: episode_of(spot), sponsor: account.sponsor, position }
  claim every other: Spot {
    @holder(other) == if other == spot { position } else { (old self).holder(other) }
  }

  claim every entry: Entry { @has(entry) == ((old self).has(entry) or entry == added) }

  @holders[spot] = position
  edit sponsors = @episodes.get_or_insert(spot.episode_key(), Map())
  sponsors.get_or_insert(account.sponsor, Set()).add(position)
}

// Notes that the account at that position has given the spot up. It stays in the episode's lineup
// if it has another spot there.
pub fn Lineups.remove(edit self, spot: Spot, account: Account, position: Size) {
  spec removed = Entry { episode: episode_of(spot), sponsor: account.sponsor, position }
  spec stays = history.has_spot_in(account.bookings, episode_of(spot))
  claim every other: Spot {
    @holder(other) == if other == spot { none } else { (old self).holder(other) }
  }

  claim every entry: Entry {
    @has(entry) == ((old self).has(entry) and (stays or entry != removed))
  }

  _ = @holders.swap_remove(spot)
  episode = spot.episode_key()
  if account.has_spot_in(episode) { return }

  edit sponsors = @episodes.get(episode) else return
  edit positions = sponsors.get(account.sponsor) else return
  positions.swap_remove(position)
}

pub fn Lineups.has_sponsor(self, episode: EpisodeKey, sponsor: Str) -> Bool {
  claim result == any position: Size { @has(Entry { episode, sponsor, position }) }

  sponsors = @episodes.get(episode) else return false
  sponsors.get(sponsor) is some(positions) and not positions.is_empty()
}

pub fn Lineups.promises_in(self, episode: EpisodeKey) -> Set<Size> {
  claim every position: Size {
    result.has(position) == any sponsor: Text { @has(Entry { episode, sponsor, position }) }
  }

  var all = Set<Size>()
  sponsors = @episodes.get(episode) else return all
  for _, positions in sponsors { all.add_all(positions) }
  all
}
