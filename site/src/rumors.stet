// A rumor is a thing like any other: only the last person to hear it can pass it on. It grows each
// time that it's told.
import ./things { Thing }

pub const tellings = 5

// The first version is the truth.
table versions(rumor: Thing) -> [Str; tellings]? {
  :hat_rumor   => [
    "A gecko sat on the mayor's hat.",
    "A big lizard sat on the mayor's hat.",
    "A huge lizard ate the mayor's hat!",
    "A crocodile nearly ate the mayor!",
    "The new mayor is a crocodile!",
  ]
  :fish_rumor  => [
    "A catfish bumped my paddle.",
    "A catfish stole somebody's paddle.",
    "A catfish towed a boat to the bridge!",
    "A catfish towed the ferry out to sea!",
    "A catfish is running the ferry now!",
  ]
  :love_rumor  => [
    "The barber lent the tailor an umbrella.",
    "The barber and tailor shared an umbrella.",
    "The barber sang to the tailor in the rain!",
    "The barber and the tailor have eloped!",
    "The barber and the tailor have twins!",
  ]
  :money_rumor => [
    "My nephew found a coin in the mud.",
    "A boy found a purse in the mud.",
    "A boy dug up a jar of silver!",
    "There's a royal barge under the mud!",
    "This whole canal is paved with gold!",
  ]
  :ghost_rumor => [
    "A sheet blew off my washing line.",
    "Something white flew over the canal.",
    "A ghost flew over the temple!",
    "Nine ghosts rang the temple bell!",
    "The ghosts are opening a night market!",
  ]
  else         => none
}

// The words of a rumor once it has been told so many times, or none if the thing isn't a rumor.
pub fn wording(thing: Thing, times_told: Size) -> Text? {
  words = try versions(thing)
  words[times_told - 1]
}
