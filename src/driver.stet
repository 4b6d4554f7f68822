// What the driver says.
import ./road { Count }
import ./sedan { Sedan }

// These are in order, from the least resigned to the most.
type Mood = cruising | freed | hopeful | impatient | bargaining | weary | resigned | at_peace

table mood_when_stuck(days: Count) -> Mood {
  0 or 1 => :hopeful
  2      => :impatient
  3 or 4 => :bargaining
  5 or 6 => :weary
  7..=10 => :resigned
  else   => :at_peace
}

// He only grows more resigned as a jam goes on.
claim every days: Count, longer: Count {
  if days <= longer { Int(mood_when_stuck(days)) <= Int(mood_when_stuck(longer)) }
}

// Each is short enough for the margin of an 80-column screen.
fn remarks(mood: Mood) -> List<Text> {
  match mood {
    :cruising => [
      "Havana by lunch!",
      "Listen to her purr.",
      "What a coast.",
      "Not bad for a '55.",
      "Crabs? What crabs?",
    ]
    :freed => ["She starts!", "¡Por fin! ¡Vamos!", "I'll miss them."]
    :hopeful => ["Five minutes, tops.", "After you, señora.", "They'll move along."]
    :impatient => ["The horn is no use.", "I have a wedding!", "Mind the paint!"]
    :bargaining => [
      "A peso each to go.", "Not the wipers!", "Just one lane, eh?", "Take the hubcaps.",
    ]
    :weary => ["Engine's off.", "They've wed by now.", "I ate the cake.", "I've named a few."]
    :resigned => [
      "Forward my mail.",
      "It's their car now.",
      "I planted tomatoes.",
      "We play dominoes.",
      "Ernesto cheats.",
    ]
    :at_peace => [
      "What was Havana?",
      "I walk sideways.",
      "We live here.",
      "I molt on Tuesday.",
      "The road is a myth.",
      "I am a warm rock.",
      "...",
    ]
  }
}

// `before` is the car as it was yesterday.
fn mood(before: Sedan, car: Sedan) -> Mood {
  claim (result is :cruising | :freed) == (car.days_stuck == 0)
  claim (result is :freed) == (car.days_stuck == 0 and before.days_stuck > 0)
  claim if car.days_stuck > 0 { result == mood_when_stuck(car.days_stuck) }

  if car.days_stuck > 0 {
    mood_when_stuck(car.days_stuck)
  } else if before.days_stuck > 0 {
    :freed
  } else {
    :cruising
  }
}

// Of any two days in jams, he's at least as resigned on the one that follows the longer wait.
pub proof fn waiting_never_cheers_him(
  before: Sedan,
  car: Sedan,
  before_later: Sedan,
  later: Sedan,
) {
  require 0 < car.days_stuck <= later.days_stuck
  claim Int(mood(before, car)) <= Int(mood(before_later, later))
}

// Remembers how many remarks he has made in each mood, so that he uses them all before he repeats.
pub type Driver { said: Map<Mood, Count> = Map() }

pub fn Driver.new() -> Driver { Driver {} }

pub fn Driver.remark(edit self, before: Sedan, car: Sedan) -> Text {
  // What he says is one of the remarks for his mood.
  claim any choice in remarks(mood(before, car)) { result == "\"{choice}\"" }

  now = mood(before, car)
  choices = remarks(now)
  edit said = @said.get_or_insert(now, 0)
  choice = choices[said % choices.size]
  said += 1
  "\"{choice}\""
}
