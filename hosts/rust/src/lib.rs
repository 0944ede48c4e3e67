//! The columnist's side: names the props, and typesets the library's verdict.

use stet_hourglass::stet::CallError;
use stet_hourglass::{judge, Action, End, Entry, Event, Letter, Prop, Puzzle, Until, Verdict};

/// A puzzle, and a reader's letter about it.
pub struct Item {
    pub title: &'static str,
    /// What the column calls each of the puzzle's props.
    pub names: Vec<&'static str>,
    pub puzzle: Puzzle,
    pub letter: Letter,
}

impl Item {
    /// Returns a line for each time in the timeline, and then one for the verdict.
    pub fn lines(&self) -> Result<Vec<String>, CallError> {
        let verdict = judge(&self.puzzle, &self.letter)?;
        let (Verdict::Refused(_, timeline)
        | Verdict::Missed(_, timeline, _)
        | Verdict::Solved(timeline, _)) = &verdict;
        let mut lines: Vec<_> = timeline.entries.iter().map(|entry| self.line(entry)).collect();
        lines.push(format!("Verdict: {verdict}."));
        Ok(lines)
    }

    fn line(&self, entry: &Entry) -> String {
        // Every entry but the first has an event.
        if entry.events.is_empty() && entry.actions.is_empty() {
            return format!("At {}: start.", entry.time);
        }

        let seen = entry.events.iter().map(|event| self.event(event));
        let done = entry.actions.iter().map(|action| self.action(action));
        format!("At {}: {}.", entry.time, seen.chain(done).collect::<Vec<_>>().join("; "))
    }

    fn event(&self, event: &Event) -> String {
        match *event {
            Event::RunsOut(prop) => format!("{} runs out", self.name(prop)),
            Event::FlamesMeet(prop) => format!("the flames meet on {}", self.name(prop)),
            Event::ReachesMark(prop, mark) => match self.puzzle.props[prop] {
                Prop::Candle(_) => {
                    format!("{} burns to its mark, {mark} from the top", self.name(prop))
                }
                _ => format!("{} reaches {mark}", self.name(prop)),
            },
        }
    }

    fn action(&self, action: &Action) -> String {
        let name = |prop| self.name(prop);
        match *action {
            Action::Flip(glass) => format!("flip {}", name(glass)),
            Action::LayDown(glass) => format!("lay {} down", name(glass)),
            Action::StandUp(glass) => format!("stand {} up", name(glass)),
            Action::Light(candle, end) => format!("light {} {}", name(candle), at_end(end)),
            Action::Snuff(candle, end) => format!("snuff {} {}", name(candle), at_end(end)),
            Action::Fill(jug) => format!("fill {}", name(jug)),
            Action::FillTo(jug, level) => format!("fill {} to {level}", name(jug)),
            Action::Drain(jug) => format!("drain {}", name(jug)),
            Action::DrainTo(jug, level) => format!("drain {} to {level}", name(jug)),
            Action::Pour(from, into, ref until) => pour(name(from), name(into), until),
        }
    }

    fn name(&self, prop: usize) -> &str {
        self.names[prop]
    }
}

fn at_end(end: End) -> &'static str {
    match end {
        End::Top => "at the top",
        End::Bottom => "at the bottom",
    }
}

fn pour(from: &str, into: &str, until: &Until) -> String {
    match until {
        Until::EmptyOrFull => format!("pour {from} into {into}"),
        Until::SourceAt(level) => format!("pour all but {level} of {from} into {into}"),
        Until::TargetAt(level) => format!("fill {into} to {level} from {from}"),
        Until::Moved(amount) => format!("pour {amount} from {from} into {into}"),
    }
}

#[cfg(doctest)]
#[doc = include_str!("../../../README.md")]
struct Readme;
