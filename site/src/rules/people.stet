// Who lives aboard, and when they marry. All of it is drawn from a seed before the voyage starts,
// so the almanac can show a wedding well before it comes.
import random { Rng }
import ./calendar { Span, first_week_of, weeks_per_year }
import ./ship { lamp_years }

pub const founding_couples = 5

const wedding_weeks = 5

// The weeks of the year in which a wedding may start. None of them runs into the harvest.
const wedding_dates = [6, 10, 14, 18, 24, 39, 46]

const names: List<Text> = [
  "Ada", "Alder", "Ansel", "Bao", "Bea", "Bram", "Cleo", "Colm", "Dara", "Dov", "Edda", "Elio",
  "Esme", "Femi", "Fern", "Gil", "Greta", "Hana", "Hob", "Ida", "Idris", "Ines", "Ivo", "Jory",
  "Juno", "Kit", "Kofi", "Lark", "Leif", "Lupe", "Mabel", "Milo", "Mira", "Nell", "Nico", "Noor",
  "Odile", "Orrin", "Otto", "Pia", "Pim", "Quill", "Rafi", "Rook", "Rosa", "Sana", "Sorrel", "Suki",
  "Tam", "Teo", "Tilda", "Ulla", "Uri", "Vera", "Vik", "Wilf", "Wren", "Yara", "Yusuf", "Zia",
]

// The oldest villagers were born, and married, in weeks before week 0.
pub data Person { name: Text, born: Int, dies: Int }

pub fn Person.is_alive(self, week: Int) -> Bool { @born <= week < @dies }

pub fn Person.age(self, week: Int) -> Int { (week - @born) / weeks_per_year }

// The builder raises the couple's house as their wedding ends.
pub data Couple { builder: Person, partner: Person, wedding: Span }

pub fn Couple.names(self) -> Text { "{@builder.name} and {@partner.name}" }

// Weddings come in order and at least a year apart, and each builder is grown up by then.
pub spec fn is_well_planned(couples: [Couple]) -> Bool {
  every later, couple in couples {
    -50 * weeks_per_year <= couple.builder.born <= couple.wedding.start - 19 * weeks_per_year
      and couple.wedding.end == couple.wedding.start + wedding_weeks
      and every earlier in 0..later {
        couples[earlier].wedding.end + weeks_per_year <= couple.wedding.start
      }
  }
}

// The founders, and then a couple for every other year, in the order of their weddings.
pub fn couples_from(seed: Int) -> List<Couple> {
  claim result.size == 55 and is_well_planned(result)
  claim every index, couple in result { (couple.wedding.end <= 0) == (index < founding_couples) }

  var rng = random.new(seed), pool = names, couples = List<Couple>()
  rng.shuffle(edit pool)
  for index in 0..founding_couples + lamp_years / 2 {
    year = 2 * (index - founding_couples + 1)
    start = first_week_of(year) + wedding_dates[rng.below(wedding_dates.size)]

    // When the names run out they come round again, one along, so that no couple is repeated.
    turn = 2 * index + 2 * index / pool.size
    couples.push(Couple {
      builder: newlywed(edit rng, pool[turn % pool.size], start),
      partner: newlywed(edit rng, pool[(turn + 1) % pool.size], start),
      wedding: Span { start, end: start + wedding_weeks },
    })
  }

  couples
}

fn newlywed(edit rng: Rng, name: Str, wedding_week: Int) -> Person {
  born = wedding_week - rng.between(19 * weeks_per_year, 38 * weeks_per_year)
  Person { name, born, dies: born + rng.between(66 * weeks_per_year, 84 * weeks_per_year) }
}
