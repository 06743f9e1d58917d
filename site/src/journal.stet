// The last few things that happened, in words.
import ./names { name_of }
import ./shortcuts { Reach }
import ./wheel { Hue }

pub table Arrival | words: Str {
  newcomer        | "dug a burrow"
  returner        | "came back"
}

pub type News =
  | opened(burrow: Hue, arrival: Arrival, neighbor: Hue, moved: Int, stayed: Int)
  | retired(burrow: Hue, heir: Hue, moved: Int)
  | found(hue: Hue, way: List<Hue>)
  | dead_end(burrow: Hue, ruin: Hue)
  | repaired(burrow: Hue, reach: Reach, end: Hue)

pub data Entry { key id: Int, news: News }

// The newest entry comes first.
pub type Journal { pub readonly entries: List<Entry> = [], next_id: Int = 0 }

const most_entries = 6

pub fn Journal.new() -> Journal { Journal {} }

pub fn Journal.add(edit self, take news: News) {
  // Repairs and dead ends come in runs, which would push out everything else.
  if news.is_minor() { @entries.retain(entry => not entry.news.is_minor()) }
  @entries.insert(0, Entry { id: @next_id, news })
  @entries.truncate(most_entries)
  @next_id += 1
}

fn News.is_minor(self) -> Bool { self is :repaired(_, _, _) | :dead_end(_, _) }

pub fn News.hue(self) -> Hue {
  match self {
    :opened(hue, _, _, _, _) | :retired(hue, _, _) | :repaired(hue, _, _) => hue
    :dead_end(hue, _) | :found(hue, _) => hue
  }
}

pub fn News.headline(self) -> Text {
  match self {
    :opened(burrow, arrival, _, _, _) => "{name_of(burrow)} {arrival.words}"
    :retired(burrow, _, _) => "{name_of(burrow)} retired"
    :found(_, way) => "Found a nut in {(way.size - 1).with_noun("hop", "hops")}"
    :dead_end(burrow, _) => "{name_of(burrow)} heard of a dead end"
    :repaired(burrow, _, _) => "{name_of(burrow)} repaired a shortcut"
  }
}

pub fn News.detail(self) -> Text {
  match self {
    :opened(_, _, neighbor, moved, stayed) =>
      "{moved.with_noun("nut", "nuts")} came from {name_of(neighbor)}, and {stayed} stayed put."
    :retired(_, heir, moved) => "{moved.with_noun("nut", "nuts")} went to {name_of(heir)}."
    :found(_, way) => way.map(name_of).join(" → ")
    :dead_end(_, ruin) => "{name_of(ruin)}'s old burrow has caved in."
    :repaired(_, reach, end) => "The {reach.name} now leads to {name_of(end)}."
  }
}

test "a run of repairs takes up one entry, and old entries drop off the end" {
  var journal = Journal()
  for burrow in 0..8 { journal.add(:retired(burrow, 90, 1)) }
  for burrow in 10..20 { journal.add(:repaired(burrow, :half, 90)) }
  expect journal.entries.map(entry => entry.news.hue()) == [19, 7, 6, 5, 4, 3]
}

expect News.found(5, [200, 340, 10]).headline() == "Found a nut in 2 hops"
expect News.found(5, [200, 340, 10]).detail() == "Sky → Peony → Poppy"
