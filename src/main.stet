// The yacht handicap keeper. src/command reads the command line and words the answers, src/storage
// keeps the log, and src/rating works out the ratings.
must only panic explicitly

import command/commands

fn main() -> u8 { commands.run() }
