// Helpers for the tests that read files without running main.
import ./district { District }
import ./sheet { BadInput }

// Reads the three files, given the rows below their headers.
pub fn district_of(schools: Str, choices: Str, priorities: Str = "") -> District {
  district.read(
    "school,seats,groups\n{schools}",
    "child,rank,school\n{choices}",
    "school,child,group\n{priorities}",
  ).district
}

// Returns the mistakes that a reader reports, which are none if it accepts its files.
pub fn problems_in<T>(read: fn() -> T fails BadInput) -> List<Text> {
  _ = read() catch e {
    return e.problems.map(problem => "{problem.file}:{problem.line}: {problem.message}")
  }

  []
}
