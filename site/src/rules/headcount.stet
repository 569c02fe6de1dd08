// Turns the speeds that were pasted into callers, each of whom is counted once.
import unicode

// A speed in kbps, with the line that gave it. The name is blank if the line has none.
pub data Mention { line: Int, name: Text, speed: Int }

pub data Caller { name: Text, speed: Int }

// `places` has the position in `callers` of each mention's caller. `repeats` counts the mentions of
// someone who has already been named, whether or not they were merged.
pub data Headcount { callers: List<Caller> = [], places: List<Size> = [], repeats: Int = 0 }

// Names match whatever their case. A mention with no name is always of someone new.
pub spec fn are_namesakes(a: Mention, b: Mention) -> Bool {
  not a.name.is_empty()
    and not b.name.is_empty()
    and unicode.name_key(a.name) == unicode.name_key(b.name)
}

// Every mention has a caller, who has any name that it gives, and is no faster than it says.
pub spec fn Headcount.misses_nobody(self, mentions: [Mention]) -> Bool {
  @places.size == mentions.size and every at, place in @places {
    place < @callers.size
      and @callers[place].speed <= mentions[at].speed
      and (mentions[at].name.is_empty()
        or unicode.name_key(@callers[place].name) == unicode.name_key(mentions[at].name))
  }
}

// Every caller has the speed of one of their own mentions, so it's the slowest of them.
pub spec fn Headcount.invents_nobody(self, mentions: [Mention]) -> Bool {
  @places.size == mentions.size and every place, caller in @callers {
    any at, mention in mentions { @places[at] == place and mention.speed == caller.speed }
  }
}

// Two mentions share a caller just if they share a name, and the team has asked for that.
pub spec fn Headcount.merges_only_namesakes(self, mentions: [Mention], merges: Bool) -> Bool {
  @places.size == mentions.size and every later in 0..mentions.size {
    every earlier in 0..later {
      (@places[earlier] == @places[later])
        == (merges and are_namesakes(mentions[earlier], mentions[later]))
    }
  }
}

pub spec fn Headcount.counts_each_once(self, mentions: [Mention], merges: Bool) -> Bool {
  @misses_nobody(mentions)
    and @invents_nobody(mentions)
    and @merges_only_namesakes(mentions, merges)
}

// Someone who's named twice is counted once, at their slowest, if `merges`.
pub fn Headcount.of(mentions: [Mention], merges: Bool) -> Headcount {
  claim result.counts_each_once(mentions, merges)
  claim if merges { result.callers.size + result.repeats == mentions.size }
  claim if not merges { result.callers.size == mentions.size }

  // The page only offers the choice when there's a repeat, so it mustn't miss one.
  claim (result.repeats > 0) == any later in 0..mentions.size {
    any earlier in 0..later { are_namesakes(mentions[earlier], mentions[later]) }
  }

  var count = Headcount {}, first_mentions = Map<Text, Size>()
  for at, mention in mentions {
    invariant count.places.size == at
    invariant count.misses_nobody(mentions[..at])
    invariant count.invents_nobody(mentions[..at])
    invariant count.merges_only_namesakes(mentions[..at], merges)
    invariant (count.repeats > 0) == any later in 0..at {
      any earlier in 0..later { are_namesakes(mentions[earlier], mentions[later]) }
    }

    invariant every name_key, first in first_mentions {
      first < at
        and not mentions[first].name.is_empty()
        and unicode.name_key(mentions[first].name) == name_key
    }

    invariant every done in mentions[..at] {
      done.name.is_empty() or first_mentions.has(unicode.name_key(done.name))
    }

    first: Size = if mention.name.is_empty() {
      at
    } else {
      first_mentions.get_or_insert(unicode.name_key(mention.name), at)
    }

    if first < at { count.repeats += 1 }
    if first < at and merges {
      place = count.places[first]
      count.callers[place].speed = min(count.callers[place].speed, mention.speed)
      count.places.push(place)
    } else {
      name = if mention.name.is_empty() { "Caller {count.callers.size + 1}" } else { mention.name }
      count.places.push(count.callers.size)
      count.callers.push(Caller { name, speed: mention.speed })
    }
  }

  count
}
