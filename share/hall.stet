// Where a choir sings, which sets how hard the game is.

// `sink_percent` of the verses drop every voice, which nobody can hear. Each of the others drops at
// least one voice, and up to `share_percent` of them.
pub table Hall | title: Str     | difficulty: Str | sink_percent: Int | share_percent: Int {
  chapel       | "Chapel"       | "Gentle"        | 15                | 34
  cathedral    | "Cathedral"    | "Tricky"        | 25                | 50
  abbey        | "Sunken abbey" | "Merciless"     | 35                | 67
}
