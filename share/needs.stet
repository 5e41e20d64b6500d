// What has yet to happen before an investor counts.
pub table Needs | label: Str {
  nothing       | "nothing"
  signature     | "a signature"
  confirmation  | "counsel's confirmation"
  both          | "counsel's confirmation and a signature"
}

// An admitted investor who doesn't count today, and so holds up the next closing.
pub data Holdup { key id: Text, name: Text, needs: Needs }
