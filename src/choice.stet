// The topics that a game is on.
import ./belief { Belief }

// Their order makes no difference, and nor does a repeat.
pub type Choice = List<Belief> where not it.is_empty()

pub data UnknownTopics { names: List<Text> }

pub UnknownTopics is Shown {
  fn text(self) -> Text {
    unknown = @names.map(name => "\"{name}\"").join(" or ")
    known = Belief.all.map(belief => belief.topic).join(", ")
    "there's no topic called {unknown}. The topics are {known}"
  }
}

// Reads a list such as "unlink,exit". An empty name is as unknown as any other.
pub fn parse(list: Str) -> Choice {
  claim succeeds == every name in list.split(',').list() {
    any belief in Belief.all { belief.topic == name }
  }

  claim if succeeds {
    every belief: Belief {
      result.has(belief) == list.split(',').list().has(belief.topic)
    }
  }

  names = list.split(',').list()
  unknown = names.filter(name => Belief.of_topic(name) is none)
  if not unknown.is_empty() { fail UnknownTopics { names: unknown.map(name => copy name) } }
  Belief.all.filter(belief => names.has(belief.topic))
}
