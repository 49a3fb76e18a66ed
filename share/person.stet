// Someone who takes part in a debate. `id` is their account's.
import ./typed { isolated }

pub data Person { key id: Text, name: Text }

pub fn Person.shown_name(self) -> Text { isolated(@name) }
