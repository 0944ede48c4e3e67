//! The columnist's side: names the props, and typesets the library's verdict.

use stet_hourglass::stet::{CallError, Error};
use stet_hourglass::{play, Action, End, Entry, Event, Prop, Step, Until};

/// A reader's solution.
pub struct Letter {
    pub title: &'static str,
    pub props: Vec<(&'static str, Prop)>,
    pub steps: Vec<Step>,
}

impl Letter {
    /// Returns a line for each time in the timeline, or one that says why there's no timeline.
    pub fn verdict(&self) -> Result<Vec<String>, CallError> {
        let props: Vec<Prop> = self.props.iter().map(|(_, prop)| prop.clone()).collect();
        match play(&props, &self.steps) {
            Ok(timeline) => Ok(timeline.entries.iter().map(|entry| self.line(entry)).collect()),
            Err(Error::Failed(refusal)) => Ok(vec![format!("Sorry, {refusal}.")]),
            Err(Error::Call(error)) => Err(error),
        }
    }

    fn line(&self, entry: &Entry) -> String {
        // Every entry but the first has an event.
        if entry.events.is_empty() && entry.actions.is_empty() {
            return format!("At {}: start.", entry.time);
        }

        let seen = entry.events.iter().map(|event| self.event(event));
        let done = entry.actions.iter().map(|action| self.action(action));
        format!("At {}: {}.", entry.time, seen.chain(done).collect::<Vec<_>>().join("; "))
    }

    fn event(&self, event: &Event) -> String {
        match *event {
            Event::RunsOut(prop) => format!("{} runs out", self.name(prop)),
            Event::FlamesMeet(prop) => format!("the flames meet on {}", self.name(prop)),
            Event::ReachesMark(prop, mark) => format!("{} reaches {mark}", self.name(prop)),
        }
    }

    fn action(&self, action: &Action) -> String {
        let name = |prop| self.name(prop);
        match *action {
            Action::Flip(glass) => format!("flip {}", name(glass)),
            Action::LayDown(glass) => format!("lay {} down", name(glass)),
            Action::StandUp(glass) => format!("stand {} up", name(glass)),
            Action::Light(candle, end) => format!("light {} {}", name(candle), at_end(end)),
            Action::Snuff(candle, end) => format!("snuff {} {}", name(candle), at_end(end)),
            Action::Fill(jug) => format!("fill {}", name(jug)),
            Action::FillTo(jug, level) => format!("fill {} to {level}", name(jug)),
            Action::Drain(jug) => format!("drain {}", name(jug)),
            Action::DrainTo(jug, level) => format!("drain {} to {level}", name(jug)),
            Action::Pour(from, into, ref until) => pour(name(from), name(into), until),
        }
    }

    fn name(&self, prop: usize) -> &str {
        self.props[prop].0
    }
}

fn at_end(end: End) -> &'static str {
    match end {
        End::Top => "at the top",
        End::Bottom => "at the bottom",
    }
}

fn pour(from: &str, into: &str, until: &Until) -> String {
    match until {
        Until::EmptyOrFull => format!("pour {from} into {into}"),
        Until::SourceAt(level) => format!("pour all but {level} of {from} into {into}"),
        Until::TargetAt(level) => format!("fill {into} to {level} from {from}"),
        Until::Moved(amount) => format!("pour {amount} from {from} into {into}"),
    }
}

#[cfg(doctest)]
#[doc = include_str!("../../../README.md")]
struct Readme;
