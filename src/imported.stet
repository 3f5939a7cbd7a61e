// What's remembered of each import.
import ./coverage { Coverage }
import ./day { Day }

pub data Import {
  day: Day,
  coverage: Coverage,
  is_complete: Bool,
  // Whether the file's last line had a line ending.
  is_ended: Bool = false,
  // Whether the homes logged their rows, which they didn't in builds from before the log.
  is_logged: Bool = false,
}
