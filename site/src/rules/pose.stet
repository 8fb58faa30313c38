// Places and directions on the factory floor. Everything is in whole millimeters and quarter turns,
// so two ends either meet exactly or don't meet. As on a screen, y grows toward the south.

pub table Heading | dx: Int | dy: Int | degrees: Int {
  east            | 1       | 0       | 0
  south           | 0       | 1       | 90
  west            | -1      | 0       | 180
  north           | 0       | -1      | 270
}

pub table Side | sign: Int {
  left         | -1
  right        | 1
}

pub fn Side.opposite(self) -> Side {
  if self == :left { :right } else { :left }
}

pub fn Heading.turned(self, side: Side) -> Heading {
  match (self, side) {
    (:north, :right) | (:south, :left) => :east
    (:east, :right) | (:west, :left) => :south
    (:south, :right) | (:north, :left) => :west
    (:west, :right) | (:east, :left) => :north
  }
}

// A point, and the direction in which bottles flow through it.
pub data Pose { x: Int, y: Int, heading: Heading = :east }

// Steps as someone would who faces along the flow.
pub fn Pose.stepped(self, ahead: Int, right: Int = 0) -> Pose {
  match @heading {
    :east => @shifted(ahead, right)
    :south => @shifted(-right, ahead)
    :west => @shifted(-ahead, -right)
    :north => @shifted(right, -ahead)
  }
}

pub fn Pose.shifted(self, dx: Int, dy: Int) -> Pose { Pose { ..self, x: @x + dx, y: @y + dy } }

pub fn Pose.turned(self, side: Side) -> Pose { Pose { ..self, heading: @heading.turned(side) } }
