// Surveys made-up pairs with any answers, which are saved the day after people's later work.
import ./answers
import ./made_up { at, next_day }
import ./pairs { Pair }
import ./report
import ./survey { Survey, Tops }

pub const saved = 2 * next_day
pub const after_saving = saved + 1

pub const tops = Tops { source: "/old", destination: "/new" }

pub fn surveyed(lines: Str, all: [Pair]) -> Survey {
  survey.conclude(tops, copy all, answers.parse(lines, at(saved)))
}

pub fn left_paths(found: Survey) -> List<Text> {
  found.steps.left_to_people.map(entry => entry.pair.path)
}

pub fn idle_lines(found: Survey) -> List<Text> {
  found.idle_answers.map(unused => report.idle_line(unused))
}
