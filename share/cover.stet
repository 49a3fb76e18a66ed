// What someone has to answer as a stand-in.
import ./argument { Argument }
import ./person { Person }
import ./setbacks

// Each stand-in's id, by that of the person covered.
pub type StandIns = Map<Text, Text>

// Someone's own count of points to answer, and that of each person whom they stand in for.
pub spec fn due_from(
  argument: Argument,
  seats: [Person],
  stand_ins: StandIns,
  user_id: Str,
) -> Int {
  setbacks.count_of(argument, user_id) + seats.sum(seat => {
    if stand_ins.get(seat.id) == user_id { setbacks.count_of(argument, seat.id) } else { 0 }
  })
}

// The people whom someone stands in for, in the order of the seats.
pub fn covered_by(seats: [Person], stand_ins: StandIns, user_id: Str) -> List<Person> {
  // So cover isn't passed on to a stand-in's own stand-in.
  claim every person: Person {
    result.has(person) == (seats.has(person) and stand_ins.get(person.id) == user_id)
  }

  seats.filter(seat => stand_ins.get(seat.id) == user_id)
}

// How many points those people still need to answer.
pub fn count_for(argument: Argument, covered: [Person]) -> Int {
  covered.sum(person => setbacks.count_of(argument, person.id))
}
