// Turns the speeds that were pasted into callers, each of whom is counted once.
import unicode
import ./marks { Mark, Speed }

// A speed in kbps, with the line that gave it. `name` is what's shown, and is blank if the line has
// none. `labels` are the cells that say who the caller is, such as a first name and a last name.
// `mark` is that of the speed as it was written, unless it's the slower of two.
pub data Mention { line: Int, name: Text, labels: List<Text>, speed: Int, mark: Mark = :plain }

pub fn Mention.is_anonymous(self) -> Bool { @labels.all(label => label.is_empty()) }

pub fn Mention.identity(self) -> List<Text> { @labels.map(label => unicode.name_key(label)) }

pub spec fn Mention.as_written(self) -> Speed { Speed { kbps: @speed, mark: @mark } }

// Whether it's one of a list of speeds, which has no names at all.
pub spec fn Mention.is_bare(self) -> Bool { @name == "" and @labels.is_empty() }

pub data Caller { name: Text, speed: Int }

// `places` has the position in `callers` of each mention's caller. `repeats` counts the mentions of
// someone who has already been named, whether or not they were merged.
pub data Headcount { callers: List<Caller> = [], places: List<Size> = [], repeats: Int = 0 }

// Each label has to match, whatever its case. If they're all blank, the mention is of someone new.
pub spec fn are_namesakes(a: Mention, b: Mention) -> Bool {
  not a.is_anonymous() and not b.is_anonymous() and a.identity() == b.identity()
}

// Every mention has a caller, who is no faster than it says, and has any name that the first of
// their mentions gives.
pub spec fn Headcount.misses_nobody(self, mentions: [Mention]) -> Bool {
  @places.size == mentions.size and every at, place in @places {
    place < @callers.size
      and @callers[place].speed <= mentions[at].speed
      and (mentions[at].name.is_empty()
        or @callers[place].name == mentions[at].name
        or any earlier in 0..at { @places[earlier] == place })
  }
}

// Every caller has the speed of one of their own mentions, so it's the slowest of them.
pub spec fn Headcount.invents_nobody(self, mentions: [Mention]) -> Bool {
  @places.size == mentions.size and every place, caller in @callers {
    any at, mention in mentions { @places[at] == place and mention.speed == caller.speed }
  }
}

// Two mentions share a caller just if they share a name, and the team has asked for that.
pub spec fn Headcount.merges_only_namesakes(self, mentions: [Mention], merges: Bool) -> Bool {
  @places.size == mentions.size and every later in 0..mentions.size {
    every earlier in 0..later {
      (@places[earlier] == @places[later])
        == (merges and are_namesakes(mentions[earlier], mentions[later]))
    }
  }
}

pub spec fn Headcount.counts_each_once(self, mentions: [Mention], merges: Bool) -> Bool {
  @misses_nobody(mentions)
    and @invents_nobody(mentions)
    and @merges_only_namesakes(mentions, merges)
}

// Someone who's named twice is counted once, at their slowest, if `merges`.
pub fn Headcount.of(mentions: [Mention], merges: Bool) -> Headcount {
  claim result.counts_each_once(mentions, merges)
  claim result.repeats >= 0
  claim if merges { result.callers.size + result.repeats == mentions.size }
  claim if not merges { result.callers.size == mentions.size }

  // The page only offers the choice when there's a repeat, so it mustn't miss one.
  claim (result.repeats > 0) == any later in 0..mentions.size {
    any earlier in 0..later { are_namesakes(mentions[earlier], mentions[later]) }
  }

  var count = Headcount {}, first_mentions = Map<List<Text>, Size>()
  for at, mention in mentions {
    invariant count.places.size == at
    invariant count.misses_nobody(mentions[..at])
    invariant count.invents_nobody(mentions[..at])
    invariant count.merges_only_namesakes(mentions[..at], merges)
    invariant (count.repeats > 0) == any later in 0..at {
      any earlier in 0..later { are_namesakes(mentions[earlier], mentions[later]) }
    }

    invariant every identity, first in first_mentions {
      first < at and not mentions[first].is_anonymous() and mentions[first].identity() == identity
    }

    invariant every done in mentions[..at] {
      done.is_anonymous() or first_mentions.has(done.identity())
    }

    first: Size = if mention.is_anonymous() {
      at
    } else {
      first_mentions.get_or_insert(mention.identity(), at)
    }

    if first < at { count.repeats += 1 }
    if first < at and merges {
      place = count.places[first]
      count.callers[place].speed = min(count.callers[place].speed, mention.speed)
      count.places.push(place)
    } else {
      name = if mention.name.is_empty() { "Caller {count.callers.size + 1}" } else { mention.name }
      count.places.push(count.callers.size)
      count.callers.push(Caller { name, speed: mention.speed })
    }
  }

  count
}
