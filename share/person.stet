// Someone who takes part in a debate. `id` is their account's.
pub data Person { key id: Text, name: Text }
