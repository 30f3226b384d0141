import ./flight { Flight }

pub fn flight(word: Str) -> Flight { Flight.parse(word) else panic("{word} isn't a flight") }
