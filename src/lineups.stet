// The promises that have a spot in each episode, by their places in the ledger. With these, neither
// a postponement nor an offer has to go through every promise.
import ./catalog { EpisodeKey }

pub type Lineups { episodes: Map<EpisodeKey, Map<Text, Set<Size>>> = Map() }  // Then by sponsor.

pub fn Lineups.new() -> Lineups {
  claim every entry: Entry { not result.has(entry) }

  Lineups {}
}

// That sponsor's promise has a spot in that episode.
pub spec data Entry { episode: EpisodeKey, sponsor: Text, position: Size }

pub spec fn Lineups.has(self, entry: Entry) -> Bool {
  @episodes.get(entry.episode) is some(sponsors)
    and sponsors.get(entry.sponsor) is some(positions)
    and positions.has(entry.position)
}

pub fn Lineups.add(edit self, take episode: EpisodeKey, sponsor: Str, position: Size) {
  claim every entry: Entry {
    @has(entry) == ((old self).has(entry) or entry == Entry { episode, sponsor, position })
  }

  @episodes.get_or_insert(episode, Map()).get_or_insert(sponsor, Set()).add(position)
}

pub fn Lineups.remove(edit self, episode: EpisodeKey, sponsor: Str, position: Size) {
  claim every entry: Entry {
    @has(entry) == ((old self).has(entry) and entry != Entry { episode, sponsor, position })
  }

  edit sponsors = @episodes.get(episode) else return
  edit positions = sponsors.get(sponsor) else return
  positions.swap_remove(position)
}

pub fn Lineups.has_sponsor(self, episode: EpisodeKey, sponsor: Str) -> Bool {
  claim result == any position: Size { @has(Entry { episode, sponsor, position }) }

  sponsors = @episodes.get(episode) else return false
  sponsors.get(sponsor) is some(positions) and not positions.is_empty()
}

pub fn Lineups.promises_in(self, episode: EpisodeKey) -> Set<Size> {
  claim every position: Size {
    result.has(position) == any sponsor: Text { @has(Entry { episode, sponsor, position }) }
  }

  var all = Set<Size>()
  sponsors = @episodes.get(episode) else return all
  for _, positions in sponsors { all.add_all(positions) }
  all
}
