// The command line. The comments in these types are its help.
import cli
import rating/arithmetic { Cap, Count, Rating }
import rating/record { Settings }

// Keeps a sailing fleet's handicaps. Ratings, ratios and the cap are in parts per million.
internal data Options {
  data: cli.File?,  // the club's folder (default: data)
  command: Command,
}

internal type Command =
  | init(SettingOptions)  // start a club: cap 20000, window 5 and trim 1, unless given
  | settings(SettingOptions)  // show the settings, or change them for later races
  | add(boat: Text, rating: Rating)  // add a boat. 1000000 leaves its times as they are
  | remove(boat: Text)  // remove a boat that has no races
  | rerate(boat: Text, rating: Rating)  // set a boat's rating by hand, and start its window afresh
  | race(name: Text, sheet: cli.File?, RaceOptions)  // enter lines of BOAT,H:MM:SS or BOAT,DNF
  | undo(race: Text)  // take back the latest race, which you have to name
  // correct any race. BOAT,OFF takes a boat out
  | amend(race: Text, sheet: cli.File?, AmendOptions)
  | strike(race: Text, StrikeOptions)  // remove any race, and score the later ones again
  | ratings                            // list every boat's current rating
  | history(boat: Text)                // show how each race or rerating changed a boat's rating
  | races                              // list the races, oldest first
  | results(race: Text)                // show a race's results again

internal data SettingOptions {
  cap: Cap?,       // the most that one race may move a rating
  window: Count?,  // how many of a boat's latest ratios count
  trim: Count?,    // how many of the highest, and of the lowest, are dropped
}

internal data RaceOptions {
  start: Text?,  // when the race started, if the sheet has clock times and not elapsed ones
}

internal data AmendOptions {
  start: Text?,   // when the race started, if the lines given have clock times
  preview: Bool,  // show what would change, and save nothing
}

internal data StrikeOptions {
  preview: Bool,  // show what would change, and save nothing
}

pub Options is cli.Cli { data as "-d --data FOLDER", command as "COMMAND" }
pub SettingOptions is cli.Cli { cap as "--cap PPM" }
pub RaceOptions is cli.Cli { start as "--start H:MM:SS" }
pub AmendOptions is cli.Cli { start as "--start H:MM:SS" }
pub StrikeOptions is cli.Cli

internal fn SettingOptions.over(self, current: Settings) -> Settings {
  Settings {
    cap: @cap else current.cap,
    window: @window else current.window,
    trim: @trim else current.trim,
  }
}
