// The classes that color a verdict, in the trial and in the table of stops alike.
import ../rules/spread { Direction, Outcome }

pub fn tone(outcome: Outcome, direction: Direction) -> Literal {
  match outcome {
    :no_neighbor => "alone"
    :flagged(_) => "stopped"
    :keeps_running(_, _) => "running"
    :stops(_, _) => if direction == :upstream { "blocked" } else { "starved" }
    :stops_the_other_way(_, _) => if direction == :upstream { "starved" } else { "blocked" }
  }
}
