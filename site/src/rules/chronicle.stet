// The voyage's record, in the words of the village's chronicler.
import ./calendar { date_of }
import ./spills { Entry, Hazard }
import ./village { House, degrees_text }

// `hazard` is none for a line about a new house.
pub data Line { key number: Int, heading: Text, story: Text, hazard: Hazard? }

// A line for every spill and every new house, oldest first. A good harvest isn't news.
pub fn lines_of(entries: [Entry], houses: [House]) -> List<Line> {
  var lines = List<Line>(), told = Map<Hazard, Int>()
  for number, entry in entries {
    date = date_of(entry.week)
    match entry.event {
      :harvest_saved => continue
      :house_built(index) => lines.push(Line {
        number,
        heading: date,
        story: house_story(houses[index], index),
        hazard: none,
      })
      :spill(hazard, tilt, names) => {
        tales = spill_stories(hazard, names)
        story = tales[(told.get(hazard) else 0) % tales.size]
        told.get_or_insert(hazard, 0) += 1
        lines.push(Line { number, heading: "{date}, at {tilt}°", story, hazard })
      }
    }
  }

  lines
}

fn house_story(house: House, index: Int) -> Text {
  (builder, partner) = (house.couple.builder, house.couple.partner)
  remarks = remarks_on(house.lean / 10)
  "{builder.name}, {builder.age(house.built)}, married {partner.name} and built at "
    + "{degrees_text(house.lean)}. {remarks[index % remarks.size]}"
}

fn remarks_on(degrees: Int) -> List<Text> {
  match degrees {
    0..=2 => ["The old folk approved.", "Marbles stay where they're put.", "A very sensible house."]
    3..=7 => [
      "The doors close by themselves.",
      "Nobody liked to mention it.",
      "It was called jaunty.",
    ]
    8..=13 => [
      "They swear it's straight.",
      "Their parents visit on all fours.",
      "It's the fashion now.",
    ]
    else => ["The floor is also the stairs.", "The cat has moved out.", "They blame the street."]
  }
}

fn spill_stories(hazard: Hazard, names: Str) -> List<Text> {
  match hazard {
    :apples => [
      "The harvest left by way of the street, with {names} running after it.",
      "Every apple rolled into the pond. The ducks were tipsy until spring.",
      "{names} set down the last basket of apples, and watched it go.",
      "The apples picked themselves, and delivered themselves to the wrong end of the village.",
      "No apple pies this year. Bobbing for apples was declared a tradition.",
      "{names} saved one apple. It was shared.",
      "The apples raced to the pond. A russet won.",
    ]
    :cake => [
      "{names} said their vows, and the cake left early.",
      "At the wedding of {names}, the cake was served to the ducks.",
      "{names} cut the cake as it went by.",
      "The cake bowed to {names}, and didn't get up.",
      "{names} threw the bouquet. An aunt caught the cake.",
    ]
    :kitchen => [
      "{names} laid the table, and the table laid the floor.",
      "{names} had soup, briefly.",
      "The good teapot left {names} by the kitchen window.",
      "{names} now own more pieces of china than ever.",
      "{names} sent supper down to the neighbors, by accident.",
      "A pancake tossed by {names} came down two doors along.",
      "{names} found the jam. It was on the wall.",
      "The dresser crossed the kitchen to see {names}.",
    ]
    :pond => [
      "The pond climbed its bank and had a look round.",
      "{names} carried the pond back in buckets.",
      "The pond went over the top. The ducks have complained in writing.",
      "A carp was found in the reeds, and was shown the way back to the pond.",
      "{names} went to sit by the pond, and it sat by them.",
      "The pond got out again. The frogs were counted, twice.",
    ]
  }
}
