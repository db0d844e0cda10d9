// Why a file of runs is refused.

pub table Problem | message: LogLine {
  not_utf8        | "the runs have to be in UTF-8"
  missing_column  | "the header needs the columns member, run, seconds and meters"
  unknown_column  | "the only columns are member, run, seconds, meters and paused"
  blank_name      | "the member and the run both need a name"
  bad_seconds     | "seconds has to be a number from 0 to 10,000,000,000"
  bad_meters      | "meters has to be a number from 0 to 100,000,000"
  bad_paused      | "paused has to be yes, no or empty"
  time_goes_back  | "this sample is earlier than the run's previous one"
  another_outing  | "the distance goes back after over an hour, so give each outing its own name"
}
