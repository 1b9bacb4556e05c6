// Reads protocol.json, in which targets refer to seasons and windows by name.

import json { Json }
import tzdata
import zone { Zone }
import ./protocol { Edge, Length, Offset, Protocol, Season, SunEvent, Target, Window }

pub data Setup { clocks: Zone, squares: List<Text>, rules: Protocol }

pub data BadProtocol { message: Text }

type Name = Text where not it.is_blank(), "can't be blank"
type Names = List<Name> where it.size > 0, "can't be empty"

data ProtocolEntry is Json {
  time_zone: Text,
  squares: Names,
  days_apart: Size,
  seasons: Map<Text, Season>,
  windows: Map<Text, WindowEntry>,
  targets: List<TargetEntry>,
}

data WindowEntry { from: Text, to: Text }

data TargetEntry {
  name: Name,
  seasons: Names,
  windows: Names,
  minutes: Length,
  shortest_visit: Length = 1,
}

pub fn parse(text: Str) -> Setup {
  entry = json.decode_strict<ProtocolEntry>(text) catch e { fail BadProtocol { message: "{e}" } }
  clocks = tzdata.load(entry.time_zone)
    else fail BadProtocol { message: "there's no time zone \"{entry.time_zone}\"" }
  if entry.targets.is_empty() { fail BadProtocol { message: "there are no targets" } }

  var windows = Map<Text, Window>()
  for name, window in entry.windows { windows[name] = parse_window(name, window) }
  targets = entry.targets.map(target => Target {
    name: target.name,
    seasons: look_up(target.seasons, entry.seasons, "season"),
    windows: look_up(target.windows, windows, "window"),
    minutes: target.minutes,
    shortest_visit: target.shortest_visit,
  })

  squares = entry.squares.map(name => "{name}")
  refuse_repeats(squares, "square")
  refuse_repeats(targets.map(target => copy target.name), "target")
  Setup { clocks, squares, rules: Protocol { targets, days_apart: entry.days_apart } }
}

fn look_up<T: Copy + Owned>(names: [Name], known: Map<Text, T>, kind: Str) -> List<T> {
  var found = List<T>()
  for name in names {
    found.push(known.get(name) else fail BadProtocol { message: "there's no {kind} \"{name}\"" })
  }

  found
}

fn refuse_repeats(names: [Text], kind: Str) {
  var seen = Set<Text>()
  for name in names {
    if seen.has(name) {
      fail BadProtocol { message: "{kind} \"{name}\" is listed twice" }
    }

    seen.add(name)
  }
}

fn parse_window(name: Str, entry: WindowEntry) -> Window {
  (some(from), some(to)) = (parse_edge(entry.from), parse_edge(entry.to)) else fail BadProtocol {
    message: "window \"{name}\" needs ends such as sunrise-30 or sunset+90, within 1440 minutes",
  }

  is_backward = if from.event == to.event {
    to.offset <= from.offset
  } else {
    from.event == :sunset
  }

  if is_backward {
    fail BadProtocol { message: "window \"{name}\" must close after it opens" }
  }

  Window { from, to }
}

fn parse_edge(text: Str) -> Edge? {
  for event in SunEvent.all {
    rest = text.strip_prefix(event.name) else continue
    if rest.is_empty() { return Edge { event } }
    if rest[0] is '+' | '-' {
      return Edge { event, offset: try Offset.of(try rest.to_int()) }
    }
  }

  none
}
