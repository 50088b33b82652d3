// What the page says about the thing that the camera is on.
import ./deals { Deal }
import ./ride { Ride }
import ./rumors

pub fn whereabouts(ride: Ride) -> Text {
  beat = ride.handover() else return "It's with {ride.holder().title}, the {ride.holder().job}."
  (giver, taker) = (ride.morning.giver(beat, ride.thing), ride.morning.taker(beat, ride.thing))
  verb = if ride.thing.kind == :rumor { "whispers" } else { "hands" }
  "{giver.title} {verb} it to {taker.title}."
}

// What the giver says, if the thing is changing hands.
pub fn speech(ride: Ride) -> Text? {
  // A payer's line is said just when it's a coin that's being handed over.
  claim (result is some(line) and on_paying.has(line))
    == (ride.thing.kind == :coin and ride.handover() is not none)

  beat = try ride.handover()
  earlier = ride.morning.handovers(ride.thing).count(other => other < beat)
  if rumors.wording(ride.thing, earlier + 1) is some(rumor) { return rumor }
  lines = match deals.next_deal(ride.thing.kind, earlier) {
    some(deal) => patter(deal)
    none if ride.thing.kind == :coin => on_paying
    // All else that changes hands with no deal of its own is the garnish in a bowl.
    none => patter(:serve)
  }

  lines[beat % lines.size]
}

const on_paying: [Str; 3] = ["Keep the change.", "Daylight robbery!", "Don't drop it in the canal."]

table patter(deal: Deal) -> [Str; 3] {
  :harvest  => ["Picked before sunrise.", "From my own garden!", "The dew's still on it."]
  :restock  => ["I saved you the best one.", "Just smell that!", "For your broth, chef."]
  :crockery => ["Not a chip on it.", "Clean enough to see your face in.", "Mind you don't drop it."]
  :serve    => ["Careful, it's hot!", "Slurp as loud as you like.", "Extra noodles, just for you."]
  :wash     => ["I drank every drop.", "One more for the tub.", "I couldn't eat another bite."]
  :bouquet  => ["It opened this morning.", "Who's the lucky one?", "Keep its stem wet."]
  :gift     => ["It made me think of you.", "No reason. Just take it.", "Sorry about yesterday."]
  :offering => ["For good luck.", "It belongs with you.", "I've been meaning to thank you."]
  :pour     => ["Extra ice, extra sweet.", "This will wake you up.", "I want that glass back!"]
  :empties  => ["Your glass, as promised.", "Just what I needed.", "I even ate the ice."]
}
