// The ways to wire one roof face's panels to an inverter's inputs.
import ./design { InputIndex, Length }
import ./electrics { Conditions }
import ./products { Kit }

// The equal strings that are in parallel on one input.
pub data Feed { input: InputIndex, strings: Int, length: Length }

// `unevenness` is the sum of the lengths' squares, which is least when they're all alike.
pub data Way { feeds: List<Feed> = [], strings: Int = 0, unevenness: Int = 0 }

// The way with the fewest strings, and then the most even, for each number of panels.
pub type Ways = Map<Int, Way>

// Returns the ways to wire up to `most` panels for each set of inputs, using all that are in it. A
// set's position in the list has a bit for each of its inputs.
pub fn ways(kit: Kit, conditions: Conditions, most: Int) -> List<Ways> {
  var nothing = Ways()
  nothing[0] = Way {}

  // Each input doubles the list, with a copy of every set so far that has its bit too.
  var by_set: List<Ways> = [nothing]
  for input in 0..kit.inverter.inputs.size {
    choices = feeds_for(input, kit, conditions)
    by_set.append(by_set.map(without => add_input(without, choices, most)))
  }

  by_set
}

spec fn Feed.suits(self, kit: Kit, conditions: Conditions) -> Bool {
  amps = electrics.amps_formula(@strings, kit.panel, conditions.current_factor)
  kit.inverter.inputs.get(@input) is some(input)
    and 1 <= @strings <= input.sockets
    and amps <= input.max_amps.units * 100
    and not electrics.exceeds_any_limit(@length, kit, conditions)
    and not electrics.sags_when_hot(@length, kit, conditions)
}

fn feeds_for(index: InputIndex, kit: Kit, conditions: Conditions) -> List<Feed> {
  // The search is offered everything that the input could take, and nothing else.
  claim every feed: Feed {
    result.has(feed) == (feed.input == index and feed.suits(kit, conditions))
  }

  input = kit.inverter.inputs[index]
  most_strings = min(input.sockets, electrics.strings_within_amps(input, kit.panel, conditions))
  shortest = electrics.shortest_string(kit, conditions)
  longest = min(electrics.longest_string(kit, conditions), design.max_length)

  var found = List<Feed>()
  for strings in 1..=most_strings {
    for length in shortest..=longest {
      invariant every feed: Feed {
        is_done = 1 <= feed.strings < strings or (feed.strings == strings and feed.length < length)
        found.has(feed) == (feed.input == index and shortest <= feed.length <= longest and is_done)
      }

      found.push(Feed { input: index, strings, length })
    }
  }

  found
}

fn add_input(without: Ways, choices: [Feed], most: Int) -> Ways {
  var extended = Ways()
  for before, way in without {
    for feed in choices {
      panels = before + feed.strings * feed.length
      if panels > most { continue }

      strings = way.strings + feed.strings
      unevenness = way.unevenness + feed.strings * feed.length * feed.length
      if extended.get(panels) is some(rival)
          and (rival.strings, rival.unevenness) < (strings, unevenness) {
        continue
      }

      extended[panels] = Way { feeds: way.feeds + [feed], strings, unevenness }
    }
  }

  extended
}
