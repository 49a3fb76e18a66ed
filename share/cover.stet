// What someone has to answer as a stand-in. `stand_ins` has each stand-in's id, by that of the
// person covered.
import ./argument { Argument }
import ./person { Person }
import ./setbacks

// The people whom someone stands in for, in the order of the seats.
pub fn covered_by(seats: [Person], stand_ins: Map<Text, Text>, user_id: Str) -> List<Person> {
  seats.filter(seat => stand_ins.get(seat.id) == user_id)
}

// How many points those people still need to answer.
pub fn count_for(argument: Argument, covered: [Person]) -> Int {
  covered.sum(person => setbacks.count_of(argument, person.id))
}
